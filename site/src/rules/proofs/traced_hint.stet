// Why the clue that a traced hint can't meet is red on the grid.
part of hints

// A hint speaks of what a clue lacks, where the grid goes by what it has.
spec fn is_unmet(quota: Quota, colors: [Mark]) -> Bool {
  lacks(quota, colors) < 0 or lacks(quota, colors) > left(quota, colors).size
}

proof fn colors_add_up(squares: [Size], colors: [Mark]) {
  require every square in squares { square < colors.size }
  claim squares.count(square => colors.get(square) != :clear)
    == squares.count(square => colors.get(square) == :shaded)
      + squares.count(square => colors.get(square) == :blank or colors.get(square) == :either)

  if squares.size > 0 { colors_add_up(squares[1..], colors) }
}
