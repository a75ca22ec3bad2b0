test "an outline leaves out the edges inside it, but not those at the ends of rows" {
  expect outline_path(2, [0, 1]) == "M0 0h100M0 100h100M0 0v100M100 0h100M100 100h100M200 0v100"
  expect outline_path(2, [1, 2]).bytes.count(letter => letter == 'M') == 8
}

test "a stroke that leaves the grid only marks what's inside it" {
  expect squares_along(4, middle(4, 5), Point { x: 460, y: 150 }) == [6, 7, 7]
  expect square_at(4, Point { x: -1, y: 50 }) is none
}
