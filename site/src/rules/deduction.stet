// Reasons about a puzzle as a person would. Hints come from here, and so does the promise that a
// board's forced squares can be found without listing its answers.
import ./solver { Quota }
import ./survey { Mark }

// These are in order of difficulty.
pub type Technique = one_clue | two_clues | what_if

// Clues are named by their positions in the puzzle's list.
pub type Reason =
  // The clue has all its shaded squares already.
  | satisfied(clue: Size)
  // The clue needs every square that's still open.
  | starved(clue: Size)
  // `needy` lacks `needed` squares, and `limiter` lets only `allowed` of them be in their overlap.
  | overlap(needy: Size, needed: Int, limiter: Size, allowed: Int)
  // With the other color, the clues in `chain` force their squares in turn, until `broken` fails.
  | dead_end(chain: List<Size>, broken: Size)

pub data Deduction { reason: Reason, shaded: List<Size> = [], clear: List<Size> = [] }

pub fn Deduction.apply(self, edit marks: [Mark]) {
  for square in @shaded { marks[square] = :shaded }
  for square in @clear { marks[square] = :clear }
}

// The easiest next step, if there's one that needs nothing harder than `hardest`.
pub fn next_step(quotas: [Quota], marks: [Mark], hardest: Technique) -> Deduction? {
  if from_one_clue(quotas, marks) is some(step) { return step }
  if hardest == :one_clue { return none }
  if from_two_clues(quotas, marks) is some(step) { return step }
  if hardest == :two_clues { return none }
  from_what_if(quotas, marks)
}

// Takes every step that it can from an empty grid, and leaves the other squares blank.
pub fn deduce_all(quotas: [Quota], size: Size, hardest: Technique) -> List<Mark> {
  var marks = List.filled(size, Mark.blank)
  while next_step(quotas, marks, hardest) is some(step) { step.apply(edit marks) }
  marks
}

fn is_open(mark: Mark) -> Bool { mark is :blank | :either }

fn still_needed(quota: Quota, marks: [Mark]) -> Int {
  quota.count - quota.squares.count(square => marks[square] == :shaded)
}

// What a clue still asks of its open squares.
fn remainder(quota: Quota, marks: [Mark]) -> Quota {
  Quota {
    squares: quota.squares.filter(square => is_open(marks[square])),
    count: still_needed(quota, marks),
  }
}

fn from_one_clue(quotas: [Quota], marks: [Mark]) -> Deduction? {
  for clue, quota in quotas {
    rest = remainder(quota, marks)
    if rest.squares.is_empty() { continue }
    if rest.count == 0 {
      return Deduction { reason: :satisfied(clue), clear: rest.squares }
    }

    if rest.count == rest.squares.size {
      return Deduction { reason: :starved(clue), shaded: rest.squares }
    }
  }

  none
}

fn from_two_clues(quotas: [Quota], marks: [Mark]) -> Deduction? {
  rests = quotas.map(quota => remainder(quota, marks))
  for needy, first in rests {
    for limiter, second in rests {
      if second.count == 0 or first.count < second.count { continue }
      shaded = first.squares.filter(square => not second.squares.has(square))
      if first.count - second.count != shaded.size { continue }
      clear = second.squares.filter(square => not first.squares.has(square))
      if shaded.is_empty() and clear.is_empty() { continue }
      return Deduction {
        reason: :overlap(needy, first.count, limiter, second.count),
        shaded,
        clear,
      }
    }
  }

  none
}

// A person can follow a supposition about this far without writing it down.
const longest_chain = 4

fn from_what_if(quotas: [Quota], marks: [Mark]) -> Deduction? {
  for square, mark in marks {
    if not is_open(mark) { continue }
    if refute(quotas, marks, square, :shaded) is some(reason) {
      return Deduction { reason, clear: [square] }
    }

    if refute(quotas, marks, square, :clear) is some(reason) {
      return Deduction { reason, shaded: [square] }
    }
  }

  none
}

fn refute(quotas: [Quota], marks: [Mark], square: Size, guess: Mark) -> Reason? {
  var supposed = marks.list(), chain = List<Size>()
  supposed[square] = guess
  for _ in 0..longest_chain {
    step = try from_one_clue(quotas, supposed)
    step.apply(edit supposed)
    if step.reason is :satisfied(clue) | :starved(clue) { chain.push(clue) }
    if first_broken(quotas, supposed) is some(broken) { return :dead_end(chain, broken) }
  }

  none
}

fn first_broken(quotas: [Quota], marks: [Mark]) -> Int? {
  quotas.find_where(quota => survey.standing(quota.squares, quota.count, marks) == :broken)
}
