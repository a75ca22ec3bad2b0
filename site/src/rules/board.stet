// A flawed puzzle, with all of its answers and all of the ways to repair it.
import ./clue { Clue, Kind, Place, Shading, Side, has_no_repeats, places, without_repeats }
import ./solver { Quota, are_distinct }

pub const fewest_answers = 2
pub const most_answers = 8

// What it means to be an answer. The claims go by this, and not by how answers are found.
pub spec fn solves(side: Side, clues: [Clue], shading: [Bool]) -> Bool {
  shading.size == side * side and every printed in clues { printed.holds(side, shading) }
}

// `tray` has the kinds of blank that the player may use.
pub type Board {
  pub readonly side: Side,
  pub readonly clues: List<Clue>,
  pub readonly tray: List<Kind>,
  pub readonly answers: List<Shading>,
  pub readonly repairs: List<Clue>,
}
  claim every printed in @clues { printed.place.fits(@side) }
  // There are two to eight answers, and the list has each of them once.
  claim 2 <= @answers.size <= 8
  claim every shading: Shading { @answers.has(shading) == solves(@side, @clues, shading) }
  claim are_distinct(@answers)
  // There's a repair. Each one is in the tray, fits the grid and leaves one answer.
  claim @repairs.size >= 1
  claim every repair in @repairs { @tray.has(repair.place.kind) and repair.place.fits(@side) }
  claim every repair in @repairs { leaves_one(@side, @answers, repair) }
  // No repair is listed twice, or left off the list.
  claim has_no_repeats(@repairs)
  claim every extra: Clue {
    if @tray.has(extra.place.kind)
        and extra.place.fits(@side)
        and leaves_one(@side, @answers, extra) {
      @repairs.has(extra)
    }
  }

// Whether one of the tray's blanks can be put there.
pub spec fn is_offered(puzzle: Board, place: Place) -> Bool {
  puzzle.tray.has(place.kind) and place.fits(puzzle.side)
}

// Why a puzzle can't be taken in.
pub type Unfit = clue_off_grid | too_few_answers | too_many_answers | beyond_repair

pub fn Board.new(side: Side, take clues: List<Clue>, take tray: List<Kind>) -> Board {
  claim terminates
  claim if succeeds {
    result.side == side and result.clues == clues and result.tray == tray
  }

  // A puzzle that keeps the rules is never turned away.
  claim if clues.all(printed => printed.place.fits(side))
      and answers_to(side, clues) returns listed
      and 2 <= listed.size <= 8 {
    every extra: Clue {
      if tray.has(extra.place.kind) and extra.place.fits(side) and leaves_one(side, listed, extra) {
        succeeds
      }
    }
  }

  if clues.any(printed => not printed.place.fits(side)) { fail Unfit.clue_off_grid }
  answers = answers_to(side, clues)
  if answers.size < fewest_answers { fail Unfit.too_few_answers }
  if answers.size > most_answers { fail Unfit.too_many_answers }

  repairs = without_repeats(tray.flat_map(kind => repairs_of_kind(side, answers, kind)))
  if repairs.is_empty() { fail Unfit.beyond_repair }
  Board { side, clues, tray, answers, repairs }
}

// The position of each answer in the list.
pub fn Board.answer_positions(self) -> List<Size> {
  List.filled_by(@answers.size, answer => answer)
}

pub fn quota_of(side: Side, printed: Clue) -> Quota {
  Quota { squares: printed.place.squares(side), count: printed.count }
}

// Lists every answer, unless there are more than a board may have.
pub fn answers_to(side: Side, clues: [Clue]) -> List<Shading> {
  claim are_distinct(result)
  claim every answer in result { solves(side, clues, answer) }
  claim if result.size <= most_answers {
    every shading: Shading { result.has(shading) == solves(side, clues, shading) }
  }

  solver.solve(clues.map(printed => quota_of(side, printed)), side * side, most_answers)
}

pub fn leaves_one(side: Side, answers: [Shading], extra: Clue) -> Bool {
  answers.count(answer => extra.holds(side, answer)) == 1
}

pub fn repairs_of_kind(side: Side, answers: [Shading], kind: Kind) -> List<Clue> {
  claim every repair in result {
    repair.place.kind == kind and repair.place.fits(side) and leaves_one(side, answers, repair)
  }

  claim every extra: Clue {
    if extra.place.kind == kind and extra.place.fits(side) and leaves_one(side, answers, extra) {
      result.has(extra)
    }
  }

  places(kind, side).flat_map(place => repairs_at(side, answers, place))
}

// A repair has to be true of some answer, so only the answers' own numbers are tried.
fn repairs_at(side: Side, answers: [Shading], place: Place) -> List<Clue> {
  claim every extra: Clue {
    result.has(extra) == (extra.place == place and leaves_one(side, answers, extra))
  }

  answers
    .map(answer => Clue { place, count: place.tally(side, answer) })
    .filter(extra => leaves_one(side, answers, extra))
}
