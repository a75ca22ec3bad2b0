// Keeping the answer that's on the paper, and putting a kept one back.
part of work

// The answer that the marks and the pencil make together, while the paper is down.
pub fn Work.traced_answer(self, puzzle: Board) -> Shading? {
  claim every shading: Shading {
    (result == shading)
      == (@paper is some(paper)
        and shows(paper.over(@marks), shading)
        and solves(puzzle.side, puzzle.clues, shading))
  }

  answer_in(puzzle.side, puzzle.clues, (try @paper).over(@marks))
}

pub fn Work.keep_answer(edit self, puzzle: Board) {
  claim identical(self, Work { ..old self, kept: @kept })
  claim if old @traced_answer(puzzle) is some(answer) and not (old @kept).has(answer) {
    @kept == old @kept + [answer]
  } else {
    @kept == old @kept
  }

  claim if are_different_answers(puzzle.side, puzzle.clues, old @kept) {
    are_different_answers(puzzle.side, puzzle.clues, @kept)
  }

  answer = @traced_answer(puzzle) else return
  if not @kept.has(answer) { @kept.push(answer) }
}

// Where in `kept` to find the answer that the marks and the pencil make together.
pub fn Work.kept_on_paper(self, puzzle: Board) -> Size? {
  claim if result is some(position) { shows_kept(self, position) }
  claim if are_different_answers(puzzle.side, puzzle.clues, @kept) {
    every position in 0..@kept.size {
      if shows_kept(self, position) { result == position }
    }
  }

  @kept.find(try @traced_answer(puzzle))
}

// Pencil can't cover a mark, so none may have the other color than this kept answer has.
pub fn Work.can_put_back(self, position: Size) -> Bool {
  require position < @kept.size
  claim result == bears_out(@kept[position], @marks)

  clashes(@kept[position], @marks).is_empty()
}

// Pencils a kept answer in place of any other pencil, and lays the paper if it's lifted. Nothing
// changes if it can't be put back.
pub fn Work.put_back(edit self, puzzle: Board, position: Size) {
  require position < @kept.size
  claim identical(self, Work { ..old self, paper: @paper })
  claim if not bears_out(@kept[position], @marks) or old @kept_on_paper(puzzle) == position {
    @paper == old @paper
  } else {
    shows_kept(self, position)
      and @paper is some(paper)
      and lies_on(paper, @marks)
      and is_in_reading_order(paper)
  }

  if @can_put_back(position) and @kept_on_paper(puzzle) != position {
    @paper = pencilled_over(@kept[position], @marks)
  }
}
