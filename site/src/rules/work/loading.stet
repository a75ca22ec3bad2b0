// Fitting saved work to the board that's on the bench.
part of work

// Saved work may have been edited, or be for a board that has since changed. This keeps only what's
// true of the board on the bench.
pub fn Work.fitted_to(self, puzzle: Board) -> Work {
  claim terminates
  claim never panics
  claim result.marks.size == puzzle.side * puzzle.side
  claim if result.is_surveyed { result.marks == right_marks(puzzle) }
  claim every extra in result.repairs { judge(puzzle, extra) is :mended(_) }
  claim are_different_repairs(result.repairs, puzzle)

  // Nothing that's good is thrown away, unless it was for another size of grid, and nothing is
  // added.
  spec is_same_size = @marks.size == puzzle.side * puzzle.side
  claim if is_same_size { result.marks == @marks } else { result.marks.all(mark => mark == :blank) }
  claim result.is_surveyed == (@is_surveyed and @marks == right_marks(puzzle))
  claim every extra: Clue {
    result.repairs.has(extra)
      == (is_same_size and @repairs.has(extra) and puzzle.repairs.has(extra))
  }

  claim if is_same_size and are_different_repairs(@repairs, puzzle) { result.repairs == @repairs }
  claim every star: Star { result.has_lost(star) == @has_lost(star) }

  // The paper is only down during a survey, and comes back as it was unless it has been edited.
  claim (result.paper is not none)
    == (@paper is not none and is_same_size and not result.is_surveyed)
  claim if result.paper is some(paper) { lies_on(paper, result.marks) }
  claim if @paper is some(saved) and result.paper is some(paper) and lies_on(saved, @marks) {
    paper == saved
  }

  // A saved answer is kept exactly when it meets every clue, and is kept once. If they all do, they
  // keep their positions.
  claim are_different_answers(puzzle.side, puzzle.clues, result.kept)
  claim every shading: Shading {
    result.kept.has(shading) == (@kept.has(shading) and solves(puzzle.side, puzzle.clues, shading))
  }

  claim if are_different_answers(puzzle.side, puzzle.clues, @kept) { result.kept == @kept }

  answers = true_answers(puzzle.side, puzzle.clues, @kept)
  size = puzzle.side * puzzle.side
  if @marks.size != size {
    marks = List.filled(size, Mark.blank)
    return Work { ..self, marks, is_surveyed: false, repairs: [], paper: none, kept: answers }
  }

  is_surveyed = @is_surveyed and @marks == right_marks(puzzle)
  Work {
    ..self,
    is_surveyed,
    repairs: without_repeats(@repairs.filter(extra => puzzle.repairs.has(extra))),
    paper: if is_surveyed { none } else { @paper?.fitted_to(@marks) },
    kept: answers,
  }
}
