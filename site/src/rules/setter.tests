import ./notation
import ./survey

pub fn expect_to_suit(grade: Grade, puzzle: Board) {
  expect puzzle.side == grade.side
  expect grade.fewest <= puzzle.answers.size <= grade.most
  expect 1 <= puzzle.repairs.size <= grade.repairs
  expect puzzle.tray.size == 3
  for printed in puzzle.clues {
    expect printed.place.fits(puzzle.side)
    expect puzzle.clues.count(other => other.place.shares_spot(printed.place)) == 1
  }

  quotas = puzzle.clues.map(printed => board.quota_of(puzzle.side, printed))
  deduced = deduction.deduce_all(quotas, puzzle.side * puzzle.side, grade.hardest)
  expect deduced.map(mark => if mark == :blank { survey.Mark.either } else { mark })
    == survey.right_marks(puzzle)
}

test "a new board suits its grade, and logic finds all its forced squares" {
  set_time_limit(120s)
  grade = each(Grade.all)
  expect_to_suit(grade, set_board(grade, each(1..=6)))
}

test "a seed always gives the same board, and another seed gives another" {
  [first, again, other] = [7, 7, 8].map(seed => notation.write_board(set_board(:apprentice, seed)))
    else panic("there are three")
  expect first == again and first != other
}

test "sorting a board's clues doesn't hide a deduction" {
  set_time_limit(120s)
  expect_to_suit(:master, set_board(:master, each(13, 17, 30)))
}
