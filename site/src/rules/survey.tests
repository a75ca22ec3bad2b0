import ./samples { marks_of, three_answers }

test "a square is forced only if all the answers agree" {
  expect right_marks(three_answers()) == marks_of("### ... ???")
}

test "each kind of slip is found, and a blank isn't one" {
  expect slips(three_answers(), marks_of("### ... ???")).is_empty()
  expect slips(three_answers(), marks_of("_.? #?_ #._")) == [
    (1, :reversed), (2, :overlooked), (3, :reversed), (4, :overlooked), (6, :guessed),
    (7, :guessed),
  ]
}

test "a clue is broken by too many shaded squares or too many clear ones" {
  expect standing([0, 1, 2], 1, marks_of("##_")) == :broken
  expect standing([0, 1, 2], 2, marks_of("..?")) == :broken
  expect standing([0, 1, 2], 1, marks_of("#._")) == :open
  expect standing([0, 1, 2], 1, marks_of(".??")) == :open
  expect standing([0, 1, 2], 1, marks_of("#..")) == :met
}

test "a check counts only the kinds of slip that were made" {
  expect slip_counts(three_answers(), marks_of("### ... ???")).is_empty()
  expect slip_counts(three_answers(), marks_of("?#? ... ??#")) == [(:guessed, 1), (:overlooked, 2)]
}
