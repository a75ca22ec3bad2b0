import ./samples { extra, three_answers }

test "a clue that leaves one answer mends the puzzle" {
  expect judge(three_answers(), extra("c00=2")) == :mended(2)
  expect judge(three_answers(), extra("c02=2")) == :mended(0)
}

test "a clue that leaves several answers names two of them" {
  expect judge(three_answers(), extra("c01=1")) == :ambiguous(0, 2)
  expect judge(three_answers(), extra("r20=1")) == :ambiguous(0, 1)
  expect survivors(three_answers(), extra("r20=1")) == [0, 1, 2]
}

test "a clue that no answer agrees with is impossible" {
  expect judge(three_answers(), extra("c01=3")) == :impossible
  expect judge(three_answers(), extra("r00=0")) == :impossible
}

test "the numbers that answers give are listed once each, from none of the squares to all" {
  for (word, expected) in [("r10=1", "0"), ("r00=1", "3"), ("c00=0", "1 2")] {
    tallies = possible_tallies(three_answers(), extra(word).place)
    expect tallies.map(count => "{count}").join(" ") == expected
  }
}
