import ./samples { marks_of }

fn quota(count: Int, squares: [Size]) -> Quota { Quota { squares, count } }

// Takes every step that it can from an empty grid, and leaves the other squares blank.
pub fn deduce_all(quotas: [Quota], size: Size, hardest: Technique) -> List<Mark> {
  var marks = List.filled(size, Mark.blank)
  while next_step(quotas, marks, hardest) is some(step) { step.apply(edit marks) }
  marks
}

test "one clue clears or shades all that it has left" {
  expect next_step([quota(1, [0, 1, 2])], marks_of("#__"), :one_clue)
    == Deduction { reason: :satisfied(0), clear: [1, 2] }
  expect next_step([quota(2, [0, 1, 2])], marks_of("_._"), :one_clue)
    == Deduction { reason: :starved(0), shaded: [0, 2] }
}

test "two clues that overlap settle the squares that they don't share" {
  quotas = [quota(1, [1, 2, 3]), quota(2, [0, 1, 2])]
  expect next_step(quotas, marks_of("____"), :one_clue) is none
  expect next_step(quotas, marks_of("____"), :two_clues)
    == Deduction { reason: :overlap(1, 2, 0, 1), shaded: [0], clear: [3] }
  expect deduce_all(quotas, 4, :what_if) == marks_of("#__.")
}

// Shading square 0 clears 1 and 2, and then the last clue can't have two.
test "a supposition is followed until a clue breaks" {
  quotas = [quota(1, [0, 1, 4]), quota(1, [0, 2, 5]), quota(2, [1, 2, 3])]
  expect next_step(quotas, marks_of("______"), :two_clues) is none
  expect next_step(quotas, marks_of("______"), :what_if)
    == Deduction { reason: :dead_end([0, 1], 2), clear: [0] }
}

test "whatever is deduced is true of every answer" (hidden: [Bool; 8], regions: [[Bool; 8]; 5]) {
  numbers: List<Size> = List.filled_by(8, square => square)
  quotas = regions.map(region => {
    quota(numbers.count(i => region[i] and hidden[i]), numbers.filter(i => region[i]))
  })

  marks = deduce_all(quotas, 8, :what_if)
  for answer in solver.solve(quotas, 8, 256) {
    for square, mark in marks { expect mark == :blank or (mark == :shaded) == answer[square] }
  }
}
