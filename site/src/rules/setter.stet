// The careless setter, who makes a sound puzzle and then rubs out a few clues too many.
//
// Nothing here has to be trusted for the shop's rules, since only `Board.new` can make a board.
import random { Rng }
import ./board { Board }
import ./clue { Clue, Kind, Shading, Side, all_squares, places }
import ./deduction { Technique }
import ./survey { Mark }

// A board has from `fewest` to `most` answers, and its tray has no more than `repairs` repairs.
pub table Grade | title: Str | side: Side | hardest: Technique | fewest: Int | most: Int
    | repairs: Int {
  apprentice | "Apprentice" | 4 | :two_clues | 2 | 4 | 10
  journeyman | "Journeyman" | 5 | :two_clues | 4 | 6 | 6
  master     | "Master"     | 6 | :what_if   | 6 | 8 | 3
}

const tray_size = 3

table printed_kinds(grade: Grade) -> List<Kind> {
  :apprentice => [:row, :column, :corner, :cross]
  :journeyman => [:row, :column, :corner, :cross, :block]
  :master     => [:row, :column, :corner, :cross, :block, :bishop]
}

// The same grade and seed always give the same board.
pub fn set_board(grade: Grade, seed: Int) -> Board {
  var rng = random.new(seed)
  loop {
    if attempt(grade, edit rng) is some(puzzle) { return puzzle }
  }
}

fn attempt(grade: Grade, edit rng: Rng) -> Board? {
  var clues = draft_clues(grade, edit rng)
  if not is_fair(grade, clues) { return none }
  for position in reverse 0..clues.size {
    removed = clues.remove(position)
    if not is_fair(grade, clues) { clues.insert(position, removed) }
  }

  answers = board.answers_to(grade.side, clues)
  if answers.size < grade.fewest { return none }
  tray = try stock_tray(grade, answers, edit rng)
  clues.sort_by(printed => (Int(printed.place.kind), printed.place.row, printed.place.column))
  Board(grade.side, clues, tray) catch _ { return none }
}

// Plenty of clues that are true of one random shading. Those that give all their squares away are
// dull, so most of them are left out.
fn draft_clues(grade: Grade, edit rng: Rng) -> List<Clue> {
  side = grade.side
  hidden = List.filled_by(side * side, _ => rng.chance(0.5))
  clues = printed_kinds(grade)
    .flat_map(kind => places(kind, side))
    .map(place => Clue { place, count: place.tally(side, hidden) })
    .filter(draft => 0 < draft.count < draft.place.squares(side).size or rng.chance(0.3))

  var chosen = List<Clue>()
  for draft in rng.sample(clues, clues.size) {
    if not chosen.any(other => other.place.shares_spot(draft.place)) { chosen.push(draft) }
  }

  chosen.first_items(side * side)
}

// A puzzle is fair if it hasn't too many answers, every square is counted by some clue, and the
// grade's techniques find every forced square.
fn is_fair(grade: Grade, clues: [Clue]) -> Bool {
  squares = all_squares(grade.side)
  quotas = clues.map(printed => board.quota_of(grade.side, printed))
  if not squares.all(square => quotas.any(quota => quota.squares.has(square))) { return false }

  answers = board.answers_to(grade.side, clues)
  if answers.size > grade.most { return false }
  undecided = squares.count(square => answers.any(answer => answer[square] != answers[0][square]))
  if undecided > squares.size / 2 { return false }

  var marks = List.filled(squares.size, Mark.blank)
  while marks.count(mark => mark == :blank) > undecided {
    step = deduction.next_step(quotas, marks, grade.hardest) else return false
    step.apply(edit marks)
  }

  true
}

// Picks a blank that can mend the puzzle, and then others that don't make it too easy. Some of
// those may be no use at all.
fn stock_tray(grade: Grade, answers: [Shading], edit rng: Rng) -> List<Kind>? {
  repairs = Kind.all.map(kind => board.repairs_of_kind(grade.side, answers, kind).size)
  kinds = rng.sample(Kind.all, Kind.all.size)
  var tray: List<Kind> = [try kinds.first_where(kind => 1 <= repairs[Int(kind)] <= grade.repairs)]
  for kind in kinds {
    total = tray.sum(stocked => repairs[Int(stocked)]) + repairs[Int(kind)]
    if tray.size < tray_size and total <= grade.repairs and not tray.has(kind) { tray.push(kind) }
  }

  if tray.size == tray_size { tray.sorted_by(kind => Int(kind)) } else { none }
}
