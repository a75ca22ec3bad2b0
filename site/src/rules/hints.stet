// Chooses what to tell a player who is stuck in the survey.
import ./board { Board }
import ./clue
import ./deduction { Deduction }
import ./survey { Mark, Slip }

pub type Hint =
  | mistake(square: Size, slip: Slip)
  | step(Deduction)
  // No deduction is left, and these squares are still unmarked.
  | nothing_forced(squares: List<Size>)

// Gives none if every mark is right. A mistake comes first, since no reasoning from it is sound.
pub fn hint_for(puzzle: Board, marks: [Mark]) -> Hint? {
  if survey.slips(puzzle, marks).first() is some((square, slip)) { return :mistake(square, slip) }
  quotas = puzzle.clues.map(printed => board.quota_of(puzzle.side, printed))
  if deduction.next_step(quotas, marks, :what_if) is some(step) { return :step(step) }

  unmarked = clue.all_squares(puzzle.side).filter(square => marks[square] == :blank)
  if unmarked.is_empty() { none } else { :nothing_forced(unmarked) }
}

// The squares that the hint is about.
pub fn Hint.squares(self) -> List<Size> {
  match self {
    :mistake(square, _) => [square]
    :step(step) => step.shaded + step.clear
    :nothing_forced(squares) => squares
  }
}

// Does what the hint says. A mistake is only rubbed out.
pub fn Hint.follow(self, edit marks: [Mark]) {
  match self {
    :mistake(square, _) => marks[square] = :blank
    :step(step) => step.apply(edit marks)
    :nothing_forced(squares) => for square in squares { marks[square] = :either }
  }
}

// Whether the hint is still of use, once the player has changed the mark on `changed`.
pub fn Hint.outlasts(self, changed: Size, marks: [Mark]) -> Bool {
  if self is :mistake(_, _) or not @squares().has(changed) { return false }
  var followed = marks.list()
  @follow(edit followed)
  followed != marks
}

// The clue that settles a step, and the clues that help it, by their positions.
pub fn Hint.clues(self) -> (Size?, List<Size>) {
  :step(step) = self else return (none, [])
  match step.reason {
    :satisfied(only) | :starved(only) => (only, [])
    :overlap(needy, _, limiter, _) => (needy, [limiter])
    :dead_end(chain, broken) => (broken, chain)
  }
}
