// What the claims about work mean, here and in app.stet and ledger.stet. None of this is built.
part of work

// There's no mark, no pencil and no kept answer, though bare paper may be down.
pub spec fn has_nothing_drawn(work: Work) -> Bool {
  work.marks.all(mark => mark == :blank)
    and (work.paper is none or work.paper == Paper {})
    and work.kept == []
}

// The paper is gone, the oldest pencil's square has the other color, and no other mark has changed.
pub spec fn rules_out(was: Work, now: Work) -> Bool {
  oldest = was.paper?.pencil.first() else return false
  now.paper is none and now.marks.size == was.marks.size and every square, mark in was.marks {
    now.marks[square]
      == if square != oldest.square {
        mark
      } else if oldest.is_shaded {
        Mark.clear
      } else {
        Mark.shaded
      }
  }
}

// The paper is down, and every square has just the color that it has in this kept answer.
pub spec fn shows_kept(work: Work, position: Int) -> Bool {
  work.paper is some(paper)
    and work.kept.get(position) is some(answer)
    and shows(paper.over(work.marks), answer)
}

// Each of them can be made from the board's tray and mends it, and none is there twice.
pub spec fn are_different_repairs(found: [Clue], puzzle: Board) -> Bool {
  has_no_repeats(found) and every extra in found { puzzle.repairs.has(extra) }
}

// The star `at_stake` goes if it `is_forfeit`. No other star goes, and none comes back.
pub spec fn loses_only(was: Work, now: Work, at_stake: Star, is_forfeit: Bool) -> Bool {
  every star: Star {
    now.has_lost(star) == (was.has_lost(star) or (star == at_stake and is_forfeit))
  }
}

// A finished survey, a repair and an earned star all stay, and a lost star doesn't come back.
pub spec fn builds_on(was: Work, now: Work) -> Bool {
  (if was.is_surveyed { now.is_surveyed and now.marks == was.marks })
    and (every extra in was.repairs { now.repairs.has(extra) })
    and (every star: Star {
      if was.has_earned(star) { now.has_earned(star) }
    })
    and (every star: Star {
      if was.has_lost(star) { now.has_lost(star) }
    })
}

// While the paper is down, no check passes, no check or hint is charged, and the only change to the
// marks is to rule out a supposition that has met a dead end.
pub spec fn keeps_pencil_apart(was: Work, now: Work, puzzle: Board) -> Bool {
  if was.paper is none { return true }
  now.is_surveyed == was.is_surveyed
    and now.has_lost(:clean_survey) == was.has_lost(:clean_survey)
    and now.has_lost(:unaided) == was.has_lost(:unaided)
    and (now.marks == was.marks or (was.can_rule_out(puzzle) and rules_out(was, now)))
}

// Each kept answer stays, in its own position.
pub spec fn spares_kept(was: Work, now: Work) -> Bool {
  every position, answer in was.kept { now.kept.get(position) == answer }
}
