// Reasons about a puzzle as a person would. Hints come from here, and so does the promise that a
// board's forced squares can be found without listing its answers.
import ./solver { Quota }
import ./survey { Mark }

// These are in order of difficulty.
pub type Technique = one_clue | two_clues | what_if

// Clues are named by their positions in the puzzle's list.
pub type Reason =
  // The clue has all its shaded squares already.
  | satisfied(clue: Size)
  // The clue needs every square that's still open.
  | starved(clue: Size)
  // `needy` lacks `needed` squares, and `limiter` lets only `allowed` of them be in their overlap.
  | overlap(needy: Size, needed: Int, limiter: Size, allowed: Int)
  // With the other color, the clues in `chain` force their squares in turn, until `broken` fails.
  | dead_end(chain: List<Size>, broken: Size)

pub data Deduction { reason: Reason, shaded: List<Size> = [], clear: List<Size> = [] }

pub fn Deduction.apply(self, edit marks: [Mark]) {
  for square in @shaded { marks[square] = :shaded }
  for square in @clear { marks[square] = :clear }
}

// The easiest next step, if there's one that needs nothing harder than `hardest`.
pub fn next_step(quotas: [Quota], marks: [Mark], hardest: Technique) -> Deduction? {
  if from_one_clue(quotas, marks) is some(step) { return step }
  if hardest == :one_clue { return none }
  if from_two_clues(quotas, marks) is some(step) { return step }
  if hardest == :two_clues { return none }
  from_what_if(quotas, marks)
}

fn is_open(mark: Mark) -> Bool { mark is :blank | :either }

fn still_needed(quota: Quota, marks: [Mark]) -> Int {
  quota.count - quota.squares.count(square => marks[square] == :shaded)
}

// What a clue still asks of its open squares.
fn remainder(quota: Quota, marks: [Mark]) -> Quota {
  Quota {
    squares: quota.squares.filter(square => is_open(marks[square])),
    count: still_needed(quota, marks),
  }
}

fn from_one_clue(quotas: [Quota], marks: [Mark]) -> Deduction? {
  for clue, quota in quotas {
    if forced_by(clue, quota, marks) is some(step) { return step }
  }

  none
}

fn forced_by(clue: Size, quota: Quota, marks: [Mark]) -> Deduction? {
  open = quota.squares.count(square => is_open(marks[square]))
  if open == 0 { return none }
  needed = still_needed(quota, marks)
  if needed == 0 {
    Deduction { reason: :satisfied(clue), clear: remainder(quota, marks).squares }
  } else if needed == open {
    Deduction { reason: :starved(clue), shaded: remainder(quota, marks).squares }
  } else {
    none
  }
}

fn from_two_clues(quotas: [Quota], marks: [Mark]) -> Deduction? {
  rests = quotas.map(quota => remainder(quota, marks))
  for needy, first in rests {
    for limiter, second in rests {
      if second.count == 0 or first.count < second.count { continue }
      shaded = first.squares.filter(square => not second.squares.has(square))
      if first.count - second.count != shaded.size { continue }
      clear = second.squares.filter(square => not first.squares.has(square))
      if shaded.is_empty() and clear.is_empty() { continue }
      return Deduction {
        reason: :overlap(needy, first.count, limiter, second.count),
        shaded,
        clear,
      }
    }
  }

  none
}

// A person can follow a supposition about this far without writing it down.
const longest_chain = 3

// A chain of one is only a pair of clues, which has been tried already.
fn from_what_if(quotas: [Quota], marks: [Mark]) -> Deduction? {
  for length in 2..=longest_chain {
    for square, mark in marks {
      if is_open(mark) and try_both_ways(quotas, marks, square, length) is some(step) {
        return step
      }
    }
  }

  none
}

fn try_both_ways(quotas: [Quota], marks: [Mark], square: Size, length: Size) -> Deduction? {
  var supposed = marks.list()
  supposed[square] = :shaded
  if refute(quotas, supposed, [], length) is some(reason) {
    return Deduction { reason, clear: [square] }
  }

  supposed[square] = :clear
  Deduction { reason: try refute(quotas, supposed, [], length), shaded: [square] }
}

// Tries every way to go on from `chain`, so that the order of the clues makes no difference to what
// can be found.
fn refute(quotas: [Quota], marks: [Mark], chain: [Size], length: Size) -> Reason? {
  if chain.size == length { return :dead_end(chain, try first_broken(quotas, marks)) }
  for clue, quota in quotas {
    step = forced_by(clue, quota, marks) else continue
    var next = marks.list()
    step.apply(edit next)
    if refute(quotas, next, chain + [clue], length) is some(reason) { return reason }
  }

  none
}

fn first_broken(quotas: [Quota], marks: [Mark]) -> Int? {
  quotas.find_where(quota => survey.standing(quota.squares, quota.count, marks) == :broken)
}
