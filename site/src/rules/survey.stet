// The first half of a job, in which the player says which squares are forced and which aren't.
import ./board { Board, solves }
import ./clue { Shading }

pub table Mark | meaning: Str {
  blank        | "unmarked"
  shaded       | "shaded"
  clear        | "clear"
  either       | "flagged"
}

// The mark that a square deserves.
pub fn right_mark(puzzle: Board, square: Size) -> Mark {
  require square < puzzle.side * puzzle.side
  claim result != :blank
  claim (result == :shaded) == is_always(puzzle, square, true)
  claim (result == :clear) == is_always(puzzle, square, false)

  if puzzle.answers.all(answer => answer[square]) { return :shaded }
  if puzzle.answers.all(answer => not answer[square]) { return :clear }
  :either
}

pub spec fn is_always(puzzle: Board, square: Size, is_shaded: Bool) -> Bool {
  every shading: Shading {
    if solves(puzzle.side, puzzle.clues, shading) { shading.get(square) == is_shaded }
  }
}

pub fn right_marks(puzzle: Board) -> List<Mark> {
  claim result.size == puzzle.side * puzzle.side
  claim every square, mark in result { mark == right_mark(puzzle, square) }

  List.filled_by(puzzle.side * puzzle.side, square => right_mark(puzzle, square))
}

pub fn flag_the_rest(edit marks: [Mark]) {
  for edit mark in marks {
    if mark == :blank { mark = :either }
  }
}

// A mark is `reversed` if a forced square has the wrong color, `guessed` if a square that can go
// either way has a color, and `overlooked` if a forced square has a flag.
pub type Slip = reversed | guessed | overlooked

pub table slip(mark: Mark, right: Mark) -> Slip? {
  :shaded           | :clear            => :reversed
  :clear            | :shaded           => :reversed
  :shaded or :clear | :either           => :guessed
  :either           | :shaded or :clear => :overlooked
  _                 | _                 => none
}

// Each wrongly marked square, with what's wrong there.
pub fn slips(puzzle: Board, marks: [Mark]) -> List<(Size, Slip)> {
  var found = List<(Size, Slip)>()
  for square, right in right_marks(puzzle) {
    if slip(marks[square], right) is some(kind) { found.push((square, kind)) }
  }

  found
}

// How a clue is getting on. It's `met` once all its squares have colors that give its number.
pub type Standing = open | met | broken

// This goes by the player's marks alone, so it gives nothing away.
pub fn standing(squares: [Size], count: Int, marks: [Mark]) -> Standing {
  least = squares.count(square => marks[square] == :shaded)
  most = squares.count(square => marks[square] != :clear)
  if count < least or count > most { :broken } else if least == most { :met } else { :open }
}
