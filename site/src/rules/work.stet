// What a player has done on one job. This is all that's saved, and the job's stage follows from it.
import json { Json }
import ./board { Board, solves }
import ./clue { Clue, Shading, has_no_repeats, without_repeats }
import ./kept {
  answer_in, are_different_answers, clashes, is_in_reading_order, pencilled_over, shows,
  true_answers,
}
import ./survey { Mark, bears_out, right_marks }
import ./tracing { Paper, is_red, lies_on }
import ./verdict { Verdict, judge }

part work/loading
part work/marks
part work/paper
part work/layer
part work/kept_answers
part work/repairs
part work/stars
part work/specs

// `repairs` has the extra clues that were accepted, oldest first. `paper` is none unless tracing
// paper is down, and `kept` has the answers that were found on it, oldest first.
pub data Work {
  marks: List<Mark> = [],
  is_surveyed: Bool = false,
  repairs: List<Clue> = [],
  has_failed_check: Bool = false,
  has_failed_repair: Bool = false,
  has_had_help: Bool = false,
  paper: Paper? = none,
  kept: List<Shading> = [],
}

Work is Json

pub type Stage = survey | repair | mended

pub fn Work.stage(self) -> Stage {
  // The answers stay hidden until the survey has passed.
  claim (result == :survey) == not @is_surveyed

  if not @is_surveyed { :survey } else if @repairs.is_empty() { :repair } else { :mended }
}

pub fn Work.is_begun(self) -> Bool {
  claim result == not has_nothing_drawn(self)

  @unmarked() < @marks.size or @paper?.supposition() is not none or not @kept.is_empty()
}
