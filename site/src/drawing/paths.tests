test "an outline leaves out the edges inside it, but not those at the ends of rows" {
  expect outline_path(2, [0, 1]) == "M0 0h100M0 100h100M0 0v100M100 0h100M100 100h100M200 0v100"
  expect outline_path(2, [1, 2]).bytes.count(letter => letter == 'M') == 8
}
