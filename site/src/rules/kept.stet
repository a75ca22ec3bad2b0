// The answers that the player has found on tracing paper. They're judged by the printed clues, and
// never looked up in a board's list, so nothing here can give another away.
import ./board { Board, solves }
import ./clue { Clue, Shading, Side }
import ./survey { Mark }

fn is_answer(side: Side, clues: [Clue], shading: [Bool]) -> Bool {
  shading.size == side * side and clues.all(printed => printed.holds(side, shading))
}

// Each of them meets every clue, and none is there twice.
pub spec fn are_different_answers(side: Side, clues: [Clue], kept: [Shading]) -> Bool {
  kept.all_distinct(it => it) and every answer in kept { solves(side, clues, answer) }
}

// The answer that these colors make, if every square has one and every clue is met.
pub fn answer_in(side: Side, clues: [Clue], colors: [Mark]) -> Shading? {
  claim every shading: Shading {
    (result == shading) == (solves(side, clues, shading) and shows(colors, shading))
  }

  if colors.any(color => color is :blank | :either) { return none }
  shading = colors.map(color => color == :shaded)
  if is_answer(side, clues, shading) { shading } else { none }
}

// Every square has just the color that the shading gives it.
pub spec fn shows(colors: [Mark], shading: [Bool]) -> Bool {
  colors.size == shading.size and every square, is_shaded in shading {
    colors[square] == if is_shaded { Mark.shaded } else { Mark.clear }
  }
}

// Saved answers may have been edited. This keeps the first copy of each that really is one.
pub fn true_answers(side: Side, clues: [Clue], saved: [Shading]) -> List<Shading> {
  claim are_different_answers(side, clues, result)
  claim every shading: Shading {
    result.has(shading) == (saved.has(shading) and solves(side, clues, shading))
  }

  claim if are_different_answers(side, clues, saved) { result == saved }

  var kept = List<Shading>()
  for shading in saved {
    if not kept.has(shading) and is_answer(side, clues, shading) { kept.push(shading) }
  }

  kept
}

// Whether two of the kept answers differ on this square.
pub fn goes_both_ways(kept: [Shading], square: Size) -> Bool {
  claim result == any one in kept {
    any other in kept { one.get(square) == true and other.get(square) == false }
  }

  kept.any(answer => answer.get(square) == true) and kept.any(answer => answer.get(square) == false)
}

// The sign is never on a forced square, so "Flag what differs" can't make a wrong mark.
pub proof fn signs_are_true(puzzle: Board, kept: [Shading], square: Size) {
  require are_different_answers(puzzle.side, puzzle.clues, kept), goes_both_ways(kept, square)
  claim square < puzzle.side * puzzle.side and survey.right_mark(puzzle, square) == :either
}

pub fn flag_what_differs(kept: [Shading], edit marks: [Mark]) {
  claim every square, was in old marks {
    marks[square] == if goes_both_ways(kept, square) { Mark.either } else { was }
  }

  for square in 0..marks.size {
    if goes_both_ways(kept, square) { marks[square] = :either }
  }
}
