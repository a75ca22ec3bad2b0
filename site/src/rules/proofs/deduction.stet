// The counting arguments behind the deductions.
part of deduction

spec fn meets(quota: Quota, shading: [Bool]) -> Bool {
  count_shaded(quota.squares, shading) == quota.count
}

proof fn remainder_is_met(quota: Quota, marks: [Mark], shading: [Bool]) {
  require is_on_grid(quota, marks.size), bears_out(shading, marks), meets(quota, shading)
  claim count_shaded(quota.squares.filter(square => is_open(marks[square])), shading)
    == quota.count - quota.squares.count(square => marks[square] == :shaded)
}

// One clue can be that far ahead of another only if all its own squares are shaded, and none of the
// other's are.
proof fn widest_gap_settles_the_rest(first: [Size], second: [Size], shading: [Bool]) {
  require first.all_distinct(it => it), second.all_distinct(it => it)
  claim if count_shaded(first, shading) - count_shaded(second, shading)
      == first.count(square => not second.has(square)) {
    (every square in first { second.has(square) or shading.get(square) == true })
      and (every square in second { first.has(square) or shading.get(square) != true })
  }

  overlap_cancels(first, second, shading)

  // The gap needs the first clue's own squares to give their most.
  all_or_none(first.filter(square => not second.has(square)), shading)

  // It needs the second's to give their least.
  all_or_none(second.filter(square => not first.has(square)), shading)
}

proof fn all_or_none(squares: [Size], shading: [Bool]) {
  claim 0 <= count_shaded(squares, shading) <= squares.size
  claim if count_shaded(squares, shading) == squares.size {
    every square in squares { shading.get(square) == true }
  }

  claim if count_shaded(squares, shading) == 0 {
    every square in squares { shading.get(square) != true }
  }
}

// What two clues share adds the same to each, so they differ only by the squares that they don't.
proof fn overlap_cancels(first: [Size], second: [Size], shading: [Bool]) {
  require first.all_distinct(it => it), second.all_distinct(it => it)
  claim count_shaded(first, shading) - count_shaded(second, shading)
    == count_shaded(first.filter(square => not second.has(square)), shading)
      - count_shaded(second.filter(square => not first.has(square)), shading)

  splits_at_overlap(first, second, shading)
  splits_at_overlap(second, first, shading)  // The same goes for the other clue.

  // The overlap has as many shaded squares, whichever clue lists them.
  pigeonhole(
    shaded_in_both(first, second, shading),
    it => it,
    shaded_in_both(second, first, shading),
  )
  pigeonhole(
    shaded_in_both(second, first, shading),
    it => it,
    shaded_in_both(first, second, shading),
  )
}

spec fn shaded_in_both(first: [Size], second: [Size], shading: [Bool]) -> [Size] {
  first.filter(square => second.has(square) and square < shading.size and shading[square])
}

proof fn splits_at_overlap(first: [Size], second: [Size], shading: [Bool]) {
  claim count_shaded(first, shading)
    == shaded_in_both(first, second, shading).size
      + count_shaded(first.filter(square => not second.has(square)), shading)
}
