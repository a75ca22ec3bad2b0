// Pencils a hint's supposition and its steps on tracing paper.
part of hints

// The paper with the hint's supposition and its steps pencilled in. It's none if the hint makes no
// supposition, or if that square has been given a color since.
pub fn Hint.traced(self, puzzle: Board, marks: [Mark]) -> Paper? {
  require marks.size == puzzle.side * puzzle.side

  // The clue that can't be met is red, and ruling out the supposition gives what the hint advises.
  claim if self is :step(step)
      and step.reason is :dead_end(_, broken)
      and is_explained(
        step,
        puzzle.clues.map(printed => board.quota_of(puzzle.side, printed)),
        marks,
      )
      and takes_pencil(marks, @squares()[0]) {
    result is some(paper)
      and broken < puzzle.clues.size
      and is_red(puzzle.clues[broken], puzzle.side, paper.over(marks))
      and paper.supposition() is some(first)
      and first.square == @squares()[0]
      and first.is_shaded == (advised_mark(self, first.square) == :clear)
  }

  :step(step) = self else return none
  :dead_end(chain, _) = step.reason else return none
  square = try @squares().first()
  if not takes_pencil(marks, square) { return none }

  quotas = puzzle.clues.map(printed => board.quota_of(puzzle.side, printed))
  supposed = Paper { pencil: [Pencilled { square, is_shaded: step.shaded.is_empty() }] }
  prove supposed.over(marks) == marks.with_item_at(square, supposed.pencil[0].color())
  done = try filled_in(supposed, quotas, marks, chain)
  prove every printed in puzzle.clues {
    is_red(printed, puzzle.side, done.over(marks))
      == is_unmet(board.quota_of(puzzle.side, printed), done.over(marks))
  } by {
    colors_add_up(printed.place.squares(puzzle.side), done.over(marks))
  }

  done
}

// Pencils what each clue of the chain forces, in turn. It's none if one of them forces nothing.
fn filled_in(paper: Paper, quotas: [Quota], marks: [Mark], chain: [Size]) -> Paper? {
  proved require every quota in quotas { deduction.is_on_grid(quota, marks.size) }
  proved require lies_on(paper, marks) and paper.pencil.size >= 1
  decreases chain.size
  claim if result is some(done) { done.supposition() == paper.supposition() }
  claim every broken: Size {
    if breaks(quotas, paper.over(marks), chain, broken) {
      result is some(done) and breaks(quotas, done.over(marks), [], broken)
    }
  }

  link = chain.first() else return paper
  forced = try deduction.forced_by(link, quotas[link], paper.over(marks))
  is_shaded = forced.clear.is_empty()
  squares = if is_shaded { forced.shaded } else { forced.clear }
  next = Paper { pencil: paper.pencil + squares.map(square => Pencilled { square, is_shaded }) }
  prove lies_on(next, marks)
  prove next.over(marks)
    == colored(paper.over(marks), squares, if is_shaded { :shaded } else { :clear })
  filled_in(next, quotas, marks, chain[1..])
}
