import ./samples { extra, three_answers }

test "a blank that isn't in the tray, or a place that's off the grid, is ignored" {
  var held = Draft(three_answers())
  held.choose(:column)
  held.choose(:cross)
  held.move_to(extra(each("+11=0", "c03=0", "c10=0")).place)
  held.number(2)
  expect held.submit() is none
  expect held.state == :held(:column)
}

test "three hints build a repair that's new, or any repair once they've all been found" {
  puzzle = three_answers()
  (count, expected) = each((0, "c00=2"), (2, "c02=2"), (3, "c00=2"))
  var hinted = Draft(puzzle)
  hinted.choose(:row)
  for _ in 0..3 { hinted.nudge(puzzle.repairs[..count]) }
  expect hinted.submit() == extra(expected)
}
