// The answers that the player has found on tracing paper. They're judged by the printed clues, and
// never looked up in a board's list, so nothing here can give another away.
import ./board { Board, solves }
import ./clue { Clue, Shading, Side }
import ./survey { Mark, bears_out }
import ./tracing { Paper, Pencilled, lies_on, takes_pencil }

fn is_answer(side: Side, clues: [Clue], shading: [Bool]) -> Bool {
  shading.size == side * side and clues.all(printed => printed.holds(side, shading))
}

// Each of them meets every clue, and none is there twice.
pub spec fn are_different_answers(side: Side, clues: [Clue], kept: [Shading]) -> Bool {
  kept.all_distinct(it => it) and every answer in kept { solves(side, clues, answer) }
}

// The answer that these colors make, if every square has one and every clue is met.
pub fn answer_in(side: Side, clues: [Clue], colors: [Mark]) -> Shading? {
  claim every shading: Shading {
    (result == shading) == (solves(side, clues, shading) and shows(colors, shading))
  }

  if colors.any(color => color is :blank | :either) { return none }
  shading = colors.map(color => color == :shaded)
  if is_answer(side, clues, shading) { shading } else { none }
}

// Every square has just the color that the shading gives it.
pub spec fn shows(colors: [Mark], shading: [Bool]) -> Bool {
  colors.size == shading.size and every square, is_shaded in shading {
    colors[square] == if is_shaded { Mark.shaded } else { Mark.clear }
  }
}

// Saved answers may have been edited. This keeps the first copy of each that really is one.
pub fn true_answers(side: Side, clues: [Clue], saved: [Shading]) -> List<Shading> {
  claim are_different_answers(side, clues, result)
  claim every shading: Shading {
    result.has(shading) == (saved.has(shading) and solves(side, clues, shading))
  }

  claim if are_different_answers(side, clues, saved) { result == saved }

  var kept = List<Shading>()
  for shading in saved {
    if not kept.has(shading) and is_answer(side, clues, shading) { kept.push(shading) }
  }

  kept
}

// The squares that are marked with the other color than the answer has, in reading order.
pub fn clashes(answer: [Bool], marks: [Mark]) -> List<Size> {
  require answer.size == marks.size
  claim every square: Size {
    result.has(square)
      == ((marks.get(square) == :shaded and answer.get(square) == false)
        or (marks.get(square) == :clear and answer.get(square) == true))
  }

  claim result.all_distinct(it => it)
  claim result.is_empty() == bears_out(answer, marks)

  var found = List<Size>()
  for square, mark in marks {
    if mark == (if answer[square] { Mark.clear } else { Mark.shaded }) { found.push(square) }
  }

  found
}

// Only a wrong mark can stand in a kept answer's way.
pub proof fn clashing_marks_are_wrong(puzzle: Board, answer: Shading, marks: [Mark], square: Size) {
  require solves(puzzle.side, puzzle.clues, answer), marks.size == answer.size
  require clashes(answer, marks).has(square)
  claim square < marks.size and marks[square] != survey.right_mark(puzzle, square)
}

// Fresh paper, with the answer pencilled on every square that takes pencil.
pub fn pencilled_over(answer: [Bool], marks: [Mark]) -> Paper {
  require answer.size == marks.size
  claim lies_on(result, marks) and is_in_reading_order(result)
  claim if bears_out(answer, marks) { shows(result.over(marks), answer) }

  var pencil = List<Pencilled>()
  for square, is_shaded in answer {
    if takes_pencil(marks, square) { pencil.push(Pencilled { square, is_shaded }) }
  }

  Paper { pencil }
}

pub spec fn is_in_reading_order(paper: Paper) -> Bool {
  every turn in 1..paper.pencil.size { paper.pencil[turn - 1].square < paper.pencil[turn].square }
}

// Whether two of the kept answers differ on this square.
pub fn goes_both_ways(kept: [Shading], square: Size) -> Bool {
  claim result == any one in kept {
    any other in kept { one.get(square) == true and other.get(square) == false }
  }

  kept.any(answer => answer.get(square) == true) and kept.any(answer => answer.get(square) == false)
}

// The sign is never on a forced square, so "Flag what differs" can't make a wrong mark.
pub proof fn signs_are_true(puzzle: Board, kept: [Shading], square: Size) {
  require are_different_answers(puzzle.side, puzzle.clues, kept), goes_both_ways(kept, square)
  claim square < puzzle.side * puzzle.side and survey.right_mark(puzzle, square) == :either
}

pub fn flag_what_differs(kept: [Shading], edit marks: [Mark]) {
  claim every square, was in old marks {
    marks[square] == if goes_both_ways(kept, square) { Mark.either } else { was }
  }

  for square in 0..marks.size {
    if goes_both_ways(kept, square) { marks[square] = :either }
  }
}
