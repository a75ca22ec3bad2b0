// Tracing paper, on which the player tries colors without marking them. Nothing here is given a
// board's answers, so the paper can't give one away.
import ./clue { Clue, Shading, Side }
import ./survey { Mark, Standing, bears_out }

pub data Pencilled { square: Size, is_shaded: Bool }

pub fn Pencilled.color(self) -> Mark {
  if @is_shaded { :shaded } else { :clear }
}

// `pencil` begins with the square that has been pencilled longest.
pub data Paper { pencil: List<Pencilled> = [] }

// Shaded and clear marks show through the paper, and can't be drawn on.
pub fn takes_pencil(marks: [Mark], square: Size) -> Bool {
  square < marks.size and marks[square] is :blank | :either
}

// No square is pencilled twice, off the grid, or over a mark that has a color.
pub spec fn lies_on(paper: Paper, marks: [Mark]) -> Bool {
  paper.pencil.all_distinct(it => it.square) and every drawn in paper.pencil {
    marks.get(drawn.square) == :blank or marks.get(drawn.square) == :either
  }
}

pub fn Paper.supposition(self) -> Pencilled? { @pencil.first() }

// This is blank where there's no pencil.
pub fn Paper.color_at(self, square: Size) -> Mark {
  @pencil.first_where(it => it.square == square)?.color() else :blank
}

// The marks and the pencil together, which is what the clues go by.
pub fn Paper.over(self, marks: [Mark]) -> List<Mark> {
  claim result.size == marks.size
  claim every square, mark in marks {
    if mark is :shaded | :clear or @pencil.all(it => it.square != square) { result[square] == mark }
  }

  claim if lies_on(self, marks) {
    every drawn in @pencil {
      result[drawn.square] == if drawn.is_shaded { Mark.shaded } else { Mark.clear }
    }
  }

  List.filled_by(marks.size, square => {
    color = @color_at(square)
    if color != :blank and takes_pencil(marks, square) { color } else { marks[square] }
  })
}

// Pencils a square, or rubs it out if `mark` is blank. There's no flag in pencil.
pub fn Paper.draw(edit self, marks: [Mark], square: Size, mark: Mark) {
  spec is_allowed = mark != :either and marks.get(square) is some(:blank | :either)
  claim if lies_on(old self, marks) { lies_on(self, marks) }
  claim if is_allowed { @color_at(square) == mark } else { self == old self }

  // The other squares keep their colors and their order. A square that's new goes last, and one
  // that only changes color keeps its turn.
  claim @pencil.filter(it => it.square != square) == (old @pencil).filter(it => it.square != square)
  claim if is_allowed and mark != :blank {
    spec order = (old @pencil).map(it => it.square)
    @pencil.map(it => it.square) == if order.has(square) { order } else { order + [square] }
  }

  if mark == :either or not takes_pencil(marks, square) { return }
  drawn = Pencilled { square, is_shaded: mark == :shaded }
  if mark == :blank {
    @pencil.retain(it => it.square != square)
  } else if @pencil.find_where(it => it.square == square) is some(turn) {
    @pencil[turn] = drawn
  } else {
    @pencil.push(drawn)
  }
}

// Keeps only the saved pencil that a player could have drawn over these marks.
pub fn Paper.fitted_to(self, marks: [Mark]) -> Paper {
  claim lies_on(result, marks)
  claim every drawn in result.pencil { @pencil.has(drawn) }
  claim if lies_on(self, marks) { result == self }

  var pencil = List<Pencilled>()
  for drawn in @pencil {
    if takes_pencil(marks, drawn.square) and pencil.all(it => it.square != drawn.square) {
      pencil.push(drawn)
    }
  }

  Paper { pencil }
}

fn standing_of(printed: Clue, side: Side, colors: [Mark]) -> Standing {
  survey.standing(printed.place.squares(side), printed.count, colors)
}

// The clue has too many shaded squares, or too few that aren't clear.
pub spec fn is_red(printed: Clue, side: Side, colors: [Mark]) -> Bool {
  counted = printed.place.squares(side)
  counted.count(square => colors.get(square) == :shaded) > printed.count
    or counted.count(square => colors.get(square) != :clear) < printed.count
}

// Whether the pencil breaks a clue that the marks alone don't.
pub fn Paper.is_dead_end(self, side: Side, clues: [Clue], marks: [Mark]) -> Bool {
  claim result == any printed in clues {
    is_red(printed, side, @over(marks)) and not is_red(printed, side, marks)
  }

  // There's then something to rule out, and no answer has all the colors that are showing.
  claim if result { @supposition() is not none }
  claim every shading: Shading {
    if result and bears_out(shading, @over(marks)) {
      any printed in clues { not printed.holds(side, shading) }
    }
  }

  colors = @over(marks)
  clues.any(printed => {
    standing_of(printed, side, colors) == :broken and standing_of(printed, side, marks) != :broken
  })
}
