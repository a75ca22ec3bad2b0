import ./samples { marks_of }

// Two squares of this grid have colors, and the others take pencil.
fn sample_marks() -> List<Mark> { marks_of("#?_ _._ ___") }

fn drawn(steps: [(Size, Mark)]) -> Paper {
  var paper = Paper {}
  for (square, mark) in steps { paper.draw(sample_marks(), square, mark) }
  paper
}

test "pencil goes on flagged and unmarked squares, and is never a flag" {
  paper = drawn([(0, :clear), (4, :shaded), (2, :either), (9, :shaded), (1, :clear), (3, :shaded)])
  expect paper.over(sample_marks()) == marks_of("#._ #._ ___")
  expect paper.pencil.size == 2
}

test "the supposition is the square that has been pencilled longest, whatever its color is now" {
  expect drawn([]).supposition() is none
  expect drawn([(8, :shaded), (2, :shaded), (8, :clear)]).supposition()
    == Pencilled { square: 8, is_shaded: false }
  expect drawn([(8, :shaded), (5, :clear), (2, :shaded), (8, :blank), (8, :shaded)]).supposition()
    == Pencilled { square: 5, is_shaded: false }
}

type Square = Size where it <= 9

// The model notes when each square was first pencilled, and keeps no order.
test "the paper agrees with a plain model" (steps: List<(Square, Mark)>) {
  var paper = Paper {}, seen = sample_marks(), since = Map<Size, Int>()
  for time, (square, mark) in steps {
    paper.draw(sample_marks(), square, mark)
    if square is not 0 | 4 | 9 and mark != :either {
      seen[square] = if mark == :blank { sample_marks()[square] } else { mark }
      if mark == :blank {
        _ = since.swap_remove(square)
      } else {
        _ = since.get_or_insert(square, time)
      }
    }

    expect paper.over(sample_marks()) == seen
    expect paper.supposition()?.square == since.keys().min_by(it => since[it])
    expect paper.fitted_to(sample_marks()) == paper
  }
}
