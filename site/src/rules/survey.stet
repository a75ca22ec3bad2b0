// The first half of a job, in which the player says which squares are forced and which aren't.
import ./board { Board, solves }
import ./clue { Shading, count_shaded }

pub table Mark | meaning: Str {
  blank        | "unmarked"
  shaded       | "shaded"
  clear        | "clear"
  either       | "flagged"
}

// The mark that a square deserves.
pub fn right_mark(puzzle: Board, square: Size) -> Mark {
  require square < puzzle.side * puzzle.side
  claim result != :blank
  claim (result == :shaded) == is_always(puzzle, square, true)
  claim (result == :clear) == is_always(puzzle, square, false)

  if puzzle.answers.all(answer => answer[square]) { return :shaded }
  if puzzle.answers.all(answer => not answer[square]) { return :clear }
  :either
}

pub spec fn is_always(puzzle: Board, square: Size, is_shaded: Bool) -> Bool {
  every shading: Shading {
    if solves(puzzle.side, puzzle.clues, shading) { shading.get(square) == is_shaded }
  }
}

pub fn right_marks(puzzle: Board) -> List<Mark> {
  claim result.size == puzzle.side * puzzle.side
  claim every square, mark in result { mark == right_mark(puzzle, square) }

  List.filled_by(puzzle.side * puzzle.side, square => right_mark(puzzle, square))
}

pub fn flag_the_rest(edit marks: [Mark]) {
  claim every square, was in old marks {
    marks[square] == if was == :blank { Mark.either } else { was }
  }

  for edit mark in marks {
    if mark == :blank { mark = :either }
  }
}

// A mark is `reversed` if a forced square has the wrong color, `guessed` if a square that can go
// either way has a color, and `overlooked` if a forced square has a flag.
pub type Slip = reversed | guessed | overlooked

pub table slip(mark: Mark, right: Mark) -> Slip? {
  :shaded           | :clear            => :reversed
  :clear            | :shaded           => :reversed
  :shaded or :clear | :either           => :guessed
  :either           | :shaded or :clear => :overlooked
  _                 | _                 => none
}

// What the page means when it names a slip. This goes by the answers, and not by that table.
pub spec fn is_slip(puzzle: Board, square: Size, mark: Mark, kind: Slip) -> Bool {
  (is_shaded, is_clear) = (is_always(puzzle, square, true), is_always(puzzle, square, false))
  match kind {
    :reversed => (mark == :shaded and is_clear) or (mark == :clear and is_shaded)
    :guessed => (mark == :shaded or mark == :clear) and not is_shaded and not is_clear
    :overlooked => mark == :either and (is_shaded or is_clear)
  }
}

// Each wrongly marked square, with what's wrong there.
pub fn slips(puzzle: Board, marks: [Mark]) -> List<(Size, Slip)> {
  require marks.size == puzzle.side * puzzle.side
  claim every (square, kind) in result {
    square < marks.size and is_slip(puzzle, square, marks[square], kind)
  }

  claim result.is_empty() == are_right_so_far(puzzle, marks)
  claim every kind: Slip {
    result.count(entry => entry.1 == kind) == squares_with(puzzle, marks, kind)
  }

  var found = List<(Size, Slip)>()
  for square, right in right_marks(puzzle) {
    invariant found.is_empty() == every earlier in 0..square {
      marks[earlier] == :blank or marks[earlier] == right_mark(puzzle, earlier)
    }

    if slip(marks[square], right) is some(kind) { found.push((square, kind)) }
  }

  found
}

pub spec fn are_right_so_far(puzzle: Board, marks: [Mark]) -> Bool {
  marks.size == puzzle.side * puzzle.side
    and every square, mark in marks { mark == :blank or mark == right_mark(puzzle, square) }
}

// What a failed check reports: each kind of slip that was made, and on how many squares.
pub fn slip_counts(puzzle: Board, marks: [Mark]) -> List<(Slip, Int)> {
  claim result.all_distinct(entry => entry.0)
  claim every (kind, count) in result { count >= 1 and count == squares_with(puzzle, marks, kind) }
  claim every kind: Slip {
    if squares_with(puzzle, marks, kind) >= 1 { result.any(entry => entry.0 == kind) }
  }

  // A full grid is never refused without a reason.
  claim if not marks.has(:blank) { result.is_empty() == (marks == right_marks(puzzle)) }

  found = slips(puzzle, marks)
  Slip.all.map(kind => (kind, found.count(entry => entry.1 == kind))).filter(entry => entry.1 > 0)
}

pub spec fn squares_with(puzzle: Board, marks: [Mark], kind: Slip) -> Int {
  range_list(0, marks.size).count(square => is_slip(puzzle, square, marks[square], kind))
}

// Whether the shading has every color that's been marked.
pub spec fn bears_out(shading: [Bool], marks: [Mark]) -> Bool {
  shading.size == marks.size and every square, mark in marks {
    (if mark == :shaded { shading[square] }) and (if mark == :clear { not shading[square] })
  }
}

// How a clue is getting on. It's `met` once all its squares have colors that give its number.
pub type Standing = open | met | broken

// This goes by the player's marks alone, so it gives nothing away.
pub fn standing(squares: [Size], count: Int, marks: [Mark]) -> Standing {
  claim every shading: Shading {
    if bears_out(shading, marks) {
      (if result == :broken { count_shaded(squares, shading) != count })
        and (if result == :met { count_shaded(squares, shading) == count })
    }
  }

  least = squares.count(square => marks[square] == :shaded)
  most = squares.count(square => marks[square] != :clear)
  if count < least or count > most { :broken } else if least == most { :met } else { :open }
}
