import ./notation { read_board, write_board, write_clue }
import ./samples { picture, three_answers }

test "a board lists its answers and its repairs" {
  puzzle = three_answers()
  expect puzzle.answers.map(answer => picture(answer)) == ["###.....#", "###....#.", "###...#.."]
  expect puzzle.repairs.map(write_clue) == ["c00=2", "c01=2", "c02=2"]
}

test "a puzzle needs two to eight answers" {
  expect read_board("2 / r00=2 r10=2 c00=0 / c") fails Unfit.too_few_answers
  expect read_board("2 / r00=2 r10=0 / c") fails Unfit.too_few_answers
  expect read_board("2 / r00=2 r10=1 / c").answers.size == 2
  expect read_board("3 / r00=3 r10=0 / r").answers.size == 8
  expect read_board("3 / r00=1 r10=1 r20=0 / c") fails Unfit.too_many_answers
}

test "a puzzle that its tray can't mend is turned away" {
  expect read_board("2 / r00=1 r10=1 c00=1 / r c o") fails Unfit.beyond_repair
  expect read_board("2 / r00=1 r10=1 c00=1 / r c x").repairs.size == 8
}

test "a board is written as it was read" {
  text = "3 / r00=3 c02=1 +00=2 #22=0 x00=1 / r c o + # x"
  expect write_board(read_board(text)) == text
  expect read_board("3 / r00=3 q10=0 / r") fails notation.Misprint { .. }
}

test "two blanks of one kind give no more repairs than one does" {
  expect read_board("3 / r00=3 r10=0 r20=1 / c c").repairs == three_answers().repairs
}

// Each of these is true of all three answers, so only its place is at fault.
test "a puzzle with a clue that's off the grid is turned away" {
  stray = each("r30=0", "c03=0", "r01=3", "o02=1", "+55=0")
  expect read_board("3 / r00=3 r10=0 r20=1 {stray} / r c") fails Unfit.clue_off_grid
}
