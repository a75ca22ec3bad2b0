const squares = 7

data Wish { is_covered: [Bool; squares], count: Int where 0 <= it <= 4 }

fn every_shading() -> List<Shading> {
  List.filled_by(1 << squares, bits => List.filled_by(squares, i => ((bits >> i) & 1) == 1))
}

test "the search finds what trying every shading finds" (wishes: [Wish; 3]) {
  numbers: List<Size> = List.filled_by(squares, square => square)
  quotas = wishes.map(wish => Quota {
    squares: numbers.filter(i => wish.is_covered[i]),
    count: wish.count,
  })

  expected = every_shading().filter(shading => {
    wishes.all(wish => numbers.count(i => wish.is_covered[i] and shading[i]) == wish.count)
  })

  expect solve(quotas, squares, 128).sorted() == expected.sorted()
  expect (solve(quotas, squares, 8).size > 8) == (expected.size > 8)
}

test "quotas that contradict each other have no answer" {
  expect solve([Quota { squares: [0, 1], count: 2 }, Quota { squares: [1], count: 0 }], 2, 8)
    .is_empty()
}

test "a grid with no clues is given up on at once" { expect 8 < solve([], 36, 8).size <= 16 }
