// Laying the tracing paper, and ruling out what's supposed on it.
part of work

pub fn Work.is_tracing(self) -> Bool { @paper is not none }

// Lays the paper, changes what's on it, or lifts it if `paper` is none.
pub fn Work.set_paper(edit self, paper: Paper?) {
  claim identical(self, Work { ..old self, paper })

  @paper = paper
}

pub fn Work.can_rule_out(self, puzzle: Board) -> Bool {
  claim result
    == (@paper is some(paper) and any printed in puzzle.clues {
      is_red(printed, puzzle.side, paper.over(@marks)) and not is_red(printed, puzzle.side, @marks)
    })

  @paper?.is_dead_end(puzzle.side, puzzle.clues, @marks) == true
}

// Lifts the paper, and marks the supposition with the other color. It trusts the player's
// reasoning.
pub fn Work.rule_out(edit self, puzzle: Board) {
  claim identical(self, Work { ..old self, marks: @marks, paper: @paper })
  claim if old @can_rule_out(puzzle) {
    rules_out(old self, self)
  } else {
    identical(self, old self)
  }

  if not @can_rule_out(puzzle) { return }
  wrong = @paper?.supposition() else panic("a dead end has pencil")
  @marks[wrong.square] = if wrong.is_shaded { :clear } else { :shaded }
  @paper = none
}
