//  0  1  2  3
//  4  5  6  7
//  8  9 10 11
// 12 13 14 15
fn covered(kind: Kind, row: Line, column: Line) -> List<Size> {
  Place { kind, row, column }.squares(4)
}

test "each kind counts the squares that it says it does" {
  expect covered(:row, 2, 0) == [8, 9, 10, 11]
  expect covered(:column, 0, 1) == [1, 5, 9, 13]
  expect covered(:corner, 1, 2) == [6, 7, 10, 11]
  expect covered(:cross, 1, 2) == [2, 5, 6, 7, 10]
  expect covered(:block, 1, 2) == [1, 2, 3, 5, 6, 7, 9, 10, 11]
  expect covered(:bishop, 1, 2) == [1, 3, 6, 9, 11, 12]
}

test "a clue at an edge doesn't wrap round to the other side" {
  expect covered(:cross, 1, 3) == [3, 6, 7, 11]
  expect covered(:block, 3, 0) == [8, 9, 12, 13]
  expect covered(:bishop, 0, 3) == [3, 6, 9, 12]
}

test "each kind has its own places" {
  expect Kind.all.map(kind => places(kind, 4).size) == [4, 4, 9, 16, 16, 16]
}

test "a clue holds only when its number is exact" {
  place = Place { kind: :column, row: 0, column: 1 }
  shading = [true, true, true, false]
  expect [0, 1, 2].map(count => Clue { place, count }.holds(2, shading)) == [false, true, false]
}
