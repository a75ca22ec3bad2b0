// What a player has done on one job. This is all that's saved, and the job's stage follows from it.
import json { Json }
import ./board { Board, solves }
import ./clue { Clue, Shading, has_no_repeats, without_repeats }
import ./kept {
  answer_in, are_different_answers, clashes, is_in_reading_order, pencilled_over, shows,
  true_answers,
}
import ./survey { Mark, bears_out, right_marks }
import ./tracing { Paper, is_red, lies_on }
import ./verdict { Verdict, judge }

// `repairs` has the extra clues that were accepted, oldest first. `paper` is none unless tracing
// paper is down, and `kept` has the answers that were found on it, oldest first.
pub data Work {
  marks: List<Mark> = [],
  is_surveyed: Bool = false,
  repairs: List<Clue> = [],
  has_failed_check: Bool = false,
  has_failed_repair: Bool = false,
  has_had_help: Bool = false,
  paper: Paper? = none,
  kept: List<Shading> = [],
}

Work is Json

pub type Stage = survey | repair | mended

pub fn Work.stage(self) -> Stage {
  // The answers stay hidden until the survey has passed.
  claim (result == :survey) == not @is_surveyed

  if not @is_surveyed { :survey } else if @repairs.is_empty() { :repair } else { :mended }
}

// Each of them can be made from the board's tray and mends it, and none is there twice.
pub spec fn are_different_repairs(found: [Clue], puzzle: Board) -> Bool {
  has_no_repeats(found) and every extra in found { puzzle.repairs.has(extra) }
}

// This is why the receipt can tell that every repair has been found by counting them.
pub proof fn full_count_has_every_repair(found: [Clue], puzzle: Board) {
  require are_different_repairs(found, puzzle)
  claim found.size <= puzzle.repairs.size
  claim (found.size == puzzle.repairs.size) == every repair in puzzle.repairs { found.has(repair) }

  pigeonhole(found, it => it, puzzle.repairs)
  if every repair in puzzle.repairs { found.has(repair) } {
    pigeonhole(puzzle.repairs, it => it, found)
  }
}

// Saved work may have been edited, or be for a board that has since changed. This keeps only what's
// true of the board on the bench.
pub fn Work.fitted_to(self, puzzle: Board) -> Work {
  claim terminates
  claim never panics
  claim result.marks.size == puzzle.side * puzzle.side
  claim if result.is_surveyed { result.marks == right_marks(puzzle) }
  claim every extra in result.repairs { judge(puzzle, extra) is :mended(_) }
  claim are_different_repairs(result.repairs, puzzle)

  // Nothing that's good is thrown away, unless it was for another size of grid, and nothing is
  // added.
  spec is_same_size = @marks.size == puzzle.side * puzzle.side
  claim if is_same_size { result.marks == @marks } else { result.marks.all(mark => mark == :blank) }
  claim result.is_surveyed == (@is_surveyed and @marks == right_marks(puzzle))
  claim every extra: Clue {
    result.repairs.has(extra)
      == (is_same_size and @repairs.has(extra) and puzzle.repairs.has(extra))
  }

  claim if is_same_size and are_different_repairs(@repairs, puzzle) { result.repairs == @repairs }
  claim every star: Star { result.has_lost(star) == @has_lost(star) }

  // The paper is only down during a survey, and comes back as it was unless it has been edited.
  claim (result.paper is not none)
    == (@paper is not none and is_same_size and not result.is_surveyed)
  claim if result.paper is some(paper) { lies_on(paper, result.marks) }
  claim if @paper is some(saved) and result.paper is some(paper) and lies_on(saved, @marks) {
    paper == saved
  }

  // A saved answer is kept exactly when it meets every clue, and is kept once. If they all do, they
  // keep their positions.
  claim are_different_answers(puzzle.side, puzzle.clues, result.kept)
  claim every shading: Shading {
    result.kept.has(shading) == (@kept.has(shading) and solves(puzzle.side, puzzle.clues, shading))
  }

  claim if are_different_answers(puzzle.side, puzzle.clues, @kept) { result.kept == @kept }

  answers = true_answers(puzzle.side, puzzle.clues, @kept)
  size = puzzle.side * puzzle.side
  if @marks.size != size {
    marks = List.filled(size, Mark.blank)
    return Work { ..self, marks, is_surveyed: false, repairs: [], paper: none, kept: answers }
  }

  is_surveyed = @is_surveyed and @marks == right_marks(puzzle)
  Work {
    ..self,
    is_surveyed,
    repairs: without_repeats(@repairs.filter(extra => puzzle.repairs.has(extra))),
    paper: if is_surveyed { none } else { @paper?.fitted_to(@marks) },
    kept: answers,
  }
}

pub fn Work.unmarked(self) -> Int { @marks.count(mark => mark == :blank) }

// There's no mark, no pencil and no kept answer, though bare paper may be down.
pub spec fn has_nothing_drawn(work: Work) -> Bool {
  work.marks.all(mark => mark == :blank)
    and (work.paper is none or work.paper == Paper {})
    and work.kept == []
}

pub fn Work.is_begun(self) -> Bool {
  claim result == not has_nothing_drawn(self)

  @unmarked() < @marks.size or @paper?.supposition() is not none or not @kept.is_empty()
}

pub fn Work.is_tracing(self) -> Bool { @paper is not none }

// Marks that have passed the check are final, and those under the paper can't be reached.
pub fn Work.set_marks(edit self, marks: [Mark]) {
  claim @marks == if old @is_surveyed or old @is_tracing() { old @marks } else { marks }
  claim identical(self, Work { ..old self, marks: @marks })

  if not @is_surveyed and not @is_tracing() { @marks = marks }
}

// Lays the paper, changes what's on it, or lifts it if `paper` is none.
pub fn Work.set_paper(edit self, paper: Paper?) {
  claim identical(self, Work { ..old self, paper })

  @paper = paper
}

pub fn Work.can_rule_out(self, puzzle: Board) -> Bool {
  claim result
    == (@paper is some(paper) and any printed in puzzle.clues {
      is_red(printed, puzzle.side, paper.over(@marks)) and not is_red(printed, puzzle.side, @marks)
    })

  @paper?.is_dead_end(puzzle.side, puzzle.clues, @marks) == true
}

// Lifts the paper, and marks the supposition with the other color. It trusts the player's
// reasoning.
pub fn Work.rule_out(edit self, puzzle: Board) {
  claim identical(self, Work { ..old self, marks: @marks, paper: @paper })
  claim if old @can_rule_out(puzzle) {
    rules_out(old self, self)
  } else {
    identical(self, old self)
  }

  if not @can_rule_out(puzzle) { return }
  wrong = @paper?.supposition() else panic("a dead end has pencil")
  @marks[wrong.square] = if wrong.is_shaded { :clear } else { :shaded }
  @paper = none
}

// The paper is gone, the oldest pencil's square has the other color, and no other mark has changed.
pub spec fn rules_out(was: Work, now: Work) -> Bool {
  oldest = was.paper?.pencil.first() else return false
  now.paper is none and now.marks.size == was.marks.size and every square, mark in was.marks {
    now.marks[square]
      == if square != oldest.square {
        mark
      } else if oldest.is_shaded {
        Mark.clear
      } else {
        Mark.shaded
      }
  }
}

// The answer that the marks and the pencil make together, while the paper is down.
pub fn Work.traced_answer(self, puzzle: Board) -> Shading? {
  claim every shading: Shading {
    (result == shading)
      == (@paper is some(paper)
        and shows(paper.over(@marks), shading)
        and solves(puzzle.side, puzzle.clues, shading))
  }

  answer_in(puzzle.side, puzzle.clues, (try @paper).over(@marks))
}

pub fn Work.keep_answer(edit self, puzzle: Board) {
  claim identical(self, Work { ..old self, kept: @kept })
  claim if old @traced_answer(puzzle) is some(answer) and not (old @kept).has(answer) {
    @kept == old @kept + [answer]
  } else {
    @kept == old @kept
  }

  claim if are_different_answers(puzzle.side, puzzle.clues, old @kept) {
    are_different_answers(puzzle.side, puzzle.clues, @kept)
  }

  answer = @traced_answer(puzzle) else return
  if not @kept.has(answer) { @kept.push(answer) }
}

// Where in `kept` to find the answer that the marks and the pencil make together.
pub fn Work.kept_on_paper(self, puzzle: Board) -> Size? {
  claim if result is some(position) { shows_kept(self, position) }
  claim if are_different_answers(puzzle.side, puzzle.clues, @kept) {
    every position in 0..@kept.size {
      if shows_kept(self, position) { result == position }
    }
  }

  @kept.find(try @traced_answer(puzzle))
}

// The paper is down, and every square has just the color that it has in this kept answer.
pub spec fn shows_kept(work: Work, position: Int) -> Bool {
  work.paper is some(paper)
    and work.kept.get(position) is some(answer)
    and shows(paper.over(work.marks), answer)
}

// Pencils a kept answer in place of any other pencil, and lays the paper if it's lifted. Pencil
// can't cover a mark, so nothing changes if one has the other color.
pub fn Work.put_back(edit self, puzzle: Board, position: Size) {
  require position < @kept.size
  claim identical(self, Work { ..old self, paper: @paper })
  claim if not bears_out(@kept[position], @marks) or old @kept_on_paper(puzzle) == position {
    @paper == old @paper
  } else {
    shows_kept(self, position)
      and @paper is some(paper)
      and lies_on(paper, @marks)
      and is_in_reading_order(paper)
  }

  answer = @kept[position]
  if clashes(answer, @marks).is_empty() and @kept_on_paper(puzzle) != position {
    @paper = pencilled_over(answer, @marks)
  }
}

// Ends the survey if every mark is right. A check waits until the paper is lifted.
pub fn Work.check_marks(edit self, puzzle: Board) {
  claim if old @is_tracing() {
    identical(self, old self)
  } else {
    @is_surveyed == (old @marks == right_marks(puzzle))
  }

  claim @marks == old @marks and @repairs == old @repairs
  claim loses_only(old self, self, :clean_survey, not @is_surveyed and not old @is_tracing())

  if @is_tracing() { return }
  @is_surveyed = @marks == right_marks(puzzle)
  if not @is_surveyed { @has_failed_check = true }
}

pub fn Work.try_repair(edit self, puzzle: Board, extra: Clue) -> Verdict {
  claim result == judge(puzzle, extra)
  claim if result is :mended(_) { @repairs.has(extra) } else { @repairs == old @repairs }
  claim every repair in @repairs { repair == extra or (old @repairs).has(repair) }
  claim if has_no_repeats(old @repairs) { has_no_repeats(@repairs) }
  claim @marks == old @marks and @is_surveyed == old @is_surveyed
  claim loses_only(
    old self,
    self,
    :clean_repair,
    result is not :mended(_) and old @stage() != :mended,
  )

  // Looking for another repair never costs a repair or a star.
  claim every earlier in old @repairs { @repairs.has(earlier) }
  claim every star: Star {
    if old @has_earned(star) { @has_earned(star) }
  }

  outcome = judge(puzzle, extra)
  if outcome is :mended(_) {
    if not @repairs.has(extra) { @repairs.push(extra) }
  } else if @stage() != :mended {
    @has_failed_repair = true
  }

  outcome
}

// Help is free once the puzzle is mended. There's none to pay for while the paper is down.
pub fn Work.take_help(edit self) {
  claim identical(self, Work { ..old self, has_had_help: @has_had_help })
  claim loses_only(old self, self, :unaided, old @stage() != :mended and not old @is_tracing())
  claim every star: Star {
    if old @has_earned(star) { @has_earned(star) }
  }

  if @stage() != :mended and not @is_tracing() { @has_had_help = true }
}

pub table Star | title: Str {
  clean_survey | "Marks right first time"
  clean_repair | "Repair right first time"
  unaided      | "No hints"
}

pub fn Work.has_lost(self, star: Star) -> Bool {
  match star {
    :clean_survey => @has_failed_check
    :clean_repair => @has_failed_repair
    :unaided => @has_had_help
  }
}

// The star `at_stake` goes if it `is_forfeit`. No other star goes, and none comes back.
pub spec fn loses_only(was: Work, now: Work, at_stake: Star, is_forfeit: Bool) -> Bool {
  every star: Star {
    now.has_lost(star) == (was.has_lost(star) or (star == at_stake and is_forfeit))
  }
}

pub fn Work.has_earned(self, star: Star) -> Bool {
  claim result == (@is_surveyed and @repairs.size >= 1 and not @has_lost(star))

  @stage() == :mended and not @has_lost(star)
}

pub fn Work.stars(self) -> Int { Star.all.count(star => @has_earned(star)) }

// A finished survey, a repair and an earned star all stay, and a lost star doesn't come back.
pub spec fn builds_on(was: Work, now: Work) -> Bool {
  (if was.is_surveyed { now.is_surveyed and now.marks == was.marks })
    and (every extra in was.repairs { now.repairs.has(extra) })
    and (every star: Star {
      if was.has_earned(star) { now.has_earned(star) }
    })
    and (every star: Star {
      if was.has_lost(star) { now.has_lost(star) }
    })
}

// While the paper is down, no check passes, no check or hint is charged, and the only change to the
// marks is to rule out a supposition that has met a dead end.
pub spec fn keeps_pencil_apart(was: Work, now: Work, puzzle: Board) -> Bool {
  if was.paper is none { return true }
  now.is_surveyed == was.is_surveyed
    and now.has_lost(:clean_survey) == was.has_lost(:clean_survey)
    and now.has_lost(:unaided) == was.has_lost(:unaided)
    and (now.marks == was.marks or (was.can_rule_out(puzzle) and rules_out(was, now)))
}

// Each kept answer stays, in its own position.
pub spec fn spares_kept(was: Work, now: Work) -> Bool {
  every position, answer in was.kept { now.kept.get(position) == answer }
}
