// What the claims about hints mean. None of this is built.
part of hints

// What each kind of hint tells the player, who has made these marks.
pub spec fn is_true(hint: Hint, puzzle: Board, marks: [Mark]) -> Bool {
  match hint {
    :mistake(square, slip) => square < marks.size and is_slip(puzzle, square, marks[square], slip)
    :step(step) => (every square in step.shaded { awaits(puzzle, marks, square, :shaded) })
      and (every square in step.clear { awaits(puzzle, marks, square, :clear) })
    :unexplained(square, mark) => mark != :either and awaits(puzzle, marks, square, mark)
    :nothing_forced(squares) => (every square in squares { awaits(puzzle, marks, square, :either) })
      and (every square, mark in marks { mark != :blank or squares.has(square) })
  }
}

// The square is unmarked, and this is the mark that it deserves.
pub spec fn awaits(puzzle: Board, marks: [Mark], square: Size, mark: Mark) -> Bool {
  square < puzzle.side * puzzle.side
    and marks.get(square) == :blank
    and right_mark(puzzle, square) == mark
}

pub spec fn advised_mark(hint: Hint, square: Size) -> Mark {
  match hint {
    :mistake(_, _) => :blank
    :step(step) => if step.clear.has(square) { :clear } else { :shaded }
    :unexplained(_, mark) => mark
    :nothing_forced(_) => :either
  }
}

// Each mark stays as it was, or goes from blank to right or from wrong to blank.
pub spec fn only_improves(puzzle: Board, marks: [Mark], followed: [Mark]) -> Bool {
  every square, was in marks {
    followed[square] == was
      or (was == :blank and followed[square] == right_mark(puzzle, square))
      or (was != right_mark(puzzle, square) and followed[square] == :blank)
  }
}
