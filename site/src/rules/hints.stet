// Chooses what to tell a player who is stuck in the survey, and marks what a hint advises.
import ./board { Board }
import ./clue
import ./deduction { Deduction }
import ./reasons { breaks, colored, is_explained, lacks, left }
import ./solver { Quota }
import ./survey { Mark, Slip, are_right_so_far, is_slip, right_mark, right_marks }
import ./tracing { Paper, Pencilled, is_red, lies_on, takes_pencil }

part hints/specs, hints/traced, proofs/traced_hint

pub type Hint =
  | mistake(square: Size, slip: Slip)
  | step(Deduction)
  // All the answers agree on this square, though no deduction shows it.
  | unexplained(square: Size, mark: Mark)
  // These squares are still unmarked, and each can go either way.
  | nothing_forced(squares: List<Size>)

// Gives none if every mark is right. A mistake comes first, since no reasoning from it is sound.
pub fn hint_for(puzzle: Board, marks: [Mark]) -> Hint? {
  claim terminates
  claim if result is some(hint) { is_true(hint, puzzle, marks) and hint.squares().size >= 1 }
  claim (result is none) == (marks == right_marks(puzzle))
  claim (result is some(:mistake(_, _))) == not are_right_so_far(puzzle, marks)
  claim if result is some(:step(step)) {
    is_explained(step, puzzle.clues.map(printed => board.quota_of(puzzle.side, printed)), marks)
  }

  if survey.slips(puzzle, marks).first() is some((square, slip)) { return :mistake(square, slip) }
  quotas = puzzle.clues.map(printed => board.quota_of(puzzle.side, printed))
  if deduction.next_step(quotas, marks, :what_if) is some(step) {
    prove marks[(step.shaded + step.clear)[0]] == :blank
    return :step(step)
  }

  unmarked = clue.all_squares(puzzle.side).filter(square => marks[square] == :blank)
  if unmarked.first_where(square => right_mark(puzzle, square) != :either) is some(square) {
    return :unexplained(square, right_mark(puzzle, square))
  }

  if unmarked.is_empty() { none } else { :nothing_forced(unmarked) }
}

// The squares that the hint is about.
pub fn Hint.squares(self) -> List<Size> {
  match self {
    :mistake(square, _) | :unexplained(square, _) => [square]
    :step(step) => step.shaded + step.clear
    :nothing_forced(squares) => squares
  }
}

// Does what the hint says. A mistake is only rubbed out.
pub fn Hint.follow(self, edit marks: [Mark]) {
  claim every square, was in old marks {
    marks[square] == if @squares().has(square) { advised_mark(self, square) } else { was }
  }

  match self {
    :mistake(square, _) => marks[square] = :blank
    :step(step) => step.apply(edit marks)
    :unexplained(square, mark) => marks[square] = mark
    :nothing_forced(squares) => for square in squares { marks[square] = :either }
  }
}

// Following a hint always changes a mark, and only from wrong to blank or from blank to right. So
// hints alone finish any survey, in at most two for each square.
pub fn following_a_hint_helps(puzzle: Board, marks: [Mark]) -> ProofOnly<Bool> {
  claim result

  hint = hint_for(puzzle, marks) else return proof_only(marks == right_marks(puzzle))
  var followed = marks.list()
  hint.follow(edit followed)
  prove followed[hint.squares()[0]] != marks[hint.squares()[0]]
  proof_only(followed != marks and only_improves(puzzle, marks, followed))
}

// Whether the hint is still of use, once the player has changed the mark on `changed`.
pub fn Hint.outlasts(self, changed: Size, marks: [Mark]) -> Bool {
  if self is :mistake(_, _) or not @squares().has(changed) { return false }
  var followed = marks.list()
  @follow(edit followed)
  followed != marks
}

// The clue that settles a step, and the clues that help it, by their positions.
pub fn Hint.clues(self) -> (Size?, List<Size>) {
  :step(step) = self else return (none, [])
  match step.reason {
    :satisfied(only) | :starved(only) => (only, [])
    :overlap(needy, _, limiter, _) => (needy, [limiter])
    :dead_end(chain, broken) => (broken, chain)
  }
}
