// Reasons about a puzzle as a person would. Hints come from here, and so does the promise that a
// board's forced squares can be found without listing its answers.
import ./clue { Shading, count_shaded }
import ./reasons { breaks, colored, is_explained, lacks, left }
import ./solver { Quota, meets_all }
import ./survey { Mark, bears_out }

part proofs/deduction

// These are in order of difficulty.
pub type Technique = one_clue | two_clues | what_if

// Clues are named by their positions in the puzzle's list.
pub type Reason =
  // The clue has all its shaded squares already.
  | satisfied(clue: Size)
  // The clue needs every square that's still open.
  | starved(clue: Size)
  // `needy` lacks `needed` squares, and `limiter` lets only `allowed` of them be in their overlap.
  | overlap(needy: Size, needed: Int, limiter: Size, allowed: Int)
  // With the other color, the clues in `chain` force their squares in turn, until `broken` fails.
  | dead_end(chain: List<Size>, broken: Size)

pub data Deduction { reason: Reason, shaded: List<Size> = [], clear: List<Size> = [] }

// The clue counts only squares of the grid, and each of them once.
pub spec fn is_on_grid(quota: Quota, size: Int) -> Bool {
  quota.squares.all_distinct(it => it) and every square in quota.squares { square < size }
}

pub spec fn is_true_of(step: Deduction, shading: [Bool]) -> Bool {
  (every square in step.shaded { shading.get(square) == true })
    and (every square in step.clear { shading.get(square) == false })
}

// The step is true of every answer that has the colors marked so far.
pub spec fn is_sound(step: Deduction, quotas: [Quota], marks: [Mark]) -> Bool {
  every shading: Shading {
    if meets_all(quotas, marks.size, shading) and bears_out(shading, marks) {
      is_true_of(step, shading)
    }
  }
}

// The step settles at least one square, and none that has a color already.
pub spec fn is_new(step: Deduction, marks: [Mark]) -> Bool {
  step.shaded.size + step.clear.size >= 1
    and (every square in step.shaded { square < marks.size and marks[square] is :blank | :either })
    and (every square in step.clear { square < marks.size and marks[square] is :blank | :either })
}

pub fn Deduction.apply(self, edit marks: [Mark]) {
  claim every square, was in old marks {
    marks[square]
      == if @clear.has(square) {
        Mark.clear
      } else if @shaded.has(square) {
        Mark.shaded
      } else {
        was
      }
  }

  for square in @shaded { marks[square] = :shaded }
  for square in @clear { marks[square] = :clear }
}

// The easiest next step, if there's one that needs nothing harder than `hardest`.
pub fn next_step(quotas: [Quota], marks: [Mark], hardest: Technique) -> Deduction? {
  proved require every quota in quotas { is_on_grid(quota, marks.size) }
  claim if result is some(found) { is_sound(found, quotas, marks) and is_new(found, marks) }
  claim if result is some(found) { is_explained(found, quotas, marks) }

  if from_one_clue(quotas, marks) is some(step) { return step }
  if hardest == :one_clue { return none }
  if from_two_clues(quotas, marks) is some(step) { return step }
  if hardest == :two_clues { return none }
  from_what_if(quotas, marks)
}

fn is_open(mark: Mark) -> Bool { mark is :blank | :either }

fn still_needed(quota: Quota, marks: [Mark]) -> Int {
  quota.count - quota.squares.count(square => marks[square] == :shaded)
}

// What a clue still asks of its open squares.
fn remainder(quota: Quota, marks: [Mark]) -> Quota {
  proved require is_on_grid(quota, marks.size)
  claim result.squares == left(quota, marks) and result.count == lacks(quota, marks)
  claim is_on_grid(result, marks.size)
  claim every square in result.squares { is_open(marks[square]) }
  claim every shading: Shading {
    if meets(quota, shading) and bears_out(shading, marks) { meets(result, shading) }
  } by {
    // The marks account for some of the clue's number, and the open squares for the rest.
    remainder_is_met(quota, marks, shading)
  }

  Quota {
    squares: quota.squares.filter(square => is_open(marks[square])),
    count: still_needed(quota, marks),
  }
}

fn from_one_clue(quotas: [Quota], marks: [Mark]) -> Deduction? {
  proved require every quota in quotas { is_on_grid(quota, marks.size) }
  claim if result is some(found) { is_sound(found, quotas, marks) and is_new(found, marks) }
  claim if result is some(found) { is_explained(found, quotas, marks) }

  for clue, quota in quotas {
    if forced_by(clue, quota, marks) is some(step) { return step }
  }

  none
}

// What this clue settles by itself, if anything.
pub fn forced_by(clue: Size, quota: Quota, marks: [Mark]) -> Deduction? {
  proved require is_on_grid(quota, marks.size)
  claim if result is some(found) { is_new(found, marks) }
  claim if result is some(found) {
    if lacks(quota, marks) == 0 {
      found.reason == :satisfied(clue)
        and found.clear == left(quota, marks)
        and found.shaded.is_empty()
    } else {
      found.reason == :starved(clue)
        and found.shaded == left(quota, marks)
        and found.clear.is_empty()
        and lacks(quota, marks) == found.shaded.size
    }
  }

  claim every shading: Shading {
    if result is some(found) and meets(quota, shading) and bears_out(shading, marks) {
      is_true_of(found, shading)
    }
  } by {
    // The open squares have to make up just what the clue lacks.
    remainder_is_met(quota, marks, shading)
  }

  open = quota.squares.count(square => is_open(marks[square]))
  if open == 0 { return none }
  needed = still_needed(quota, marks)
  if needed == 0 {
    Deduction { reason: :satisfied(clue), clear: remainder(quota, marks).squares }
  } else if needed == open {
    Deduction { reason: :starved(clue), shaded: remainder(quota, marks).squares }
  } else {
    none
  }
}

fn from_two_clues(quotas: [Quota], marks: [Mark]) -> Deduction? {
  proved require every quota in quotas { is_on_grid(quota, marks.size) }
  claim if result is some(found) { is_sound(found, quotas, marks) and is_new(found, marks) }
  claim if result is some(found) { is_explained(found, quotas, marks) }

  rests = quotas.map(quota => remainder(quota, marks))
  for needy, first in rests {
    for limiter, second in rests {
      if from_overlap(needy, first, limiter, second) is some(step) { return step }
    }
  }

  none
}

fn from_overlap(needy: Size, first: Quota, limiter: Size, second: Quota) -> Deduction? {
  proved require first.squares.all_distinct(it => it) and second.squares.all_distinct(it => it)
  claim if result is some(found) {
    found.shaded.size + found.clear.size >= 1
      and found.reason == :overlap(needy, first.count, limiter, second.count)
      and first.count - second.count == found.shaded.size
      and found.shaded == first.squares.filter(square => not second.squares.has(square))
      and found.clear == second.squares.filter(square => not first.squares.has(square))
  }

  claim every shading: Shading {
    if result is some(found)
        and is_on_grid(second, shading.size)
        and meets(first, shading)
        and meets(second, shading) {
      is_true_of(found, shading)
    }
  } by {
    widest_gap_settles_the_rest(first.squares, second.squares, shading)
  }

  if second.count == 0 or first.count < second.count { return none }
  shaded = first.squares.filter(square => not second.squares.has(square))
  if first.count - second.count != shaded.size { return none }
  clear = second.squares.filter(square => not first.squares.has(square))
  if shaded.is_empty() and clear.is_empty() { return none }
  Deduction { reason: :overlap(needy, first.count, limiter, second.count), shaded, clear }
}

// A person can follow a supposition about this far without writing it down.
const longest_chain = 3

// A chain of one is only a pair of clues, which has been tried already.
fn from_what_if(quotas: [Quota], marks: [Mark]) -> Deduction? {
  proved require every quota in quotas { is_on_grid(quota, marks.size) }
  claim if result is some(found) { is_sound(found, quotas, marks) and is_new(found, marks) }
  claim if result is some(found) { is_explained(found, quotas, marks) }

  for length in 2..=longest_chain {
    for square, mark in marks {
      if is_open(mark) and try_both_ways(quotas, marks, square, length) is some(step) {
        return step
      }
    }
  }

  none
}

fn try_both_ways(quotas: [Quota], marks: [Mark], square: Size, length: Size) -> Deduction? {
  proved require every quota in quotas { is_on_grid(quota, marks.size) }
  proved require square < marks.size and is_open(marks[square]) and length <= longest_chain
  claim if result is some(found) { is_sound(found, quotas, marks) and is_new(found, marks) }
  claim if result is some(found) { is_explained(found, quotas, marks) }

  var supposed = marks.list()
  supposed[square] = :shaded
  if refute(quotas, supposed, [], length) is some(reason) {
    return Deduction { reason, clear: [square] }
  }

  supposed[square] = :clear
  Deduction { reason: try refute(quotas, supposed, [], length), shaded: [square] }
}

// Tries every way to go on from `chain`, so that the order of the clues makes no difference to what
// can be found.
fn refute(quotas: [Quota], marks: [Mark], chain: [Size], length: Size) -> Reason? {
  proved require every quota in quotas { is_on_grid(quota, marks.size) }
  proved require chain.size <= length
  decreases length - chain.size
  claim if result is not none {
    every shading: Shading {
      not (meets_all(quotas, marks.size, shading) and bears_out(shading, marks))
    }
  }

  claim if result is some(reason) {
    reason is :dead_end(whole, broken)
      and whole.size == length
      and chain.size <= length
      and whole[..chain.size] == chain
      and breaks(quotas, marks, whole[chain.size..], broken)
  }

  if chain.size == length { return :dead_end(chain, try first_broken(quotas, marks)) }
  for clue, quota in quotas {
    step = forced_by(clue, quota, marks) else continue
    var next = marks.list()
    step.apply(edit next)
    prove next
      == colored(marks, left(quota, marks), if lacks(quota, marks) == 0 { :clear } else { :shaded })
    if refute(quotas, next, chain + [clue], length) is some(reason) { return reason }
  }

  none
}

fn first_broken(quotas: [Quota], marks: [Mark]) -> Int? {
  quotas.find_where(quota => survey.standing(quota.squares, quota.count, marks) == :broken)
}
