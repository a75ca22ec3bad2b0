// The work on one survey, what can be undone, and what the shop has last said about it.
import ../ledger
import ../rules/hints { Hint }
import ../rules/jobs { Job }
import ../rules/kept { flag_what_differs }
import ../rules/survey
import ../rules/tracing { Paper }
import ../rules/work { Layer, Work }
import ./commands { Revision }
import ./history { Cause, History }
import ./marking_pad { Marking }
import ./paper_note { Filing }

// What the shop has last said about the marks or the pencil. It goes when they change.
pub type Remark =
  | nothing
  | unfinished
  | not_quite
  | hint(Hint)
  | filed(Filing)
  | clash(position: Size)

// `on.refuse` runs each time that a kept answer can't be put back.
pub helper survey_state(job: Job, on.refuse) {
  pub var remark = Remark.nothing
  var names_kept = false  // A kept answer has been put back, and the paper hasn't changed since.
  var history = History()
  var left_here = ledger.work_on(job)  // The work as this tab last left it.
  pub live work = ledger.work_on(job)
  pub live hint: Hint? = if @remark is :hint(given) { given } else { none }
  pub live traced_hint = @hint?.traced(job.puzzle, @work.marks)
  pub live can_undo = @history.steps_of(@work).can_undo()
  pub live can_redo = @history.steps_of(@work).can_redo()

  // This is read off the grid, so the page can't name an answer that isn't showing.
  pub live named_position = if @names_kept { @work.kept_on_paper(job.puzzle) } else { none }

  // Undo mustn't rub out what was done in another tab, whether this one heard of that at once or
  // only when it tried to save.
  task start_afresh_after_other_tab {
    restart on @work

    if @work == @left_here { return }
    @left_here = @work
    @history = History()
    forget_words()
  }

  fn forget_words() {
    @remark = :nothing
    @names_kept = false
  }

  // Every change goes through here. Returns false if the tab was behind, and has only caught up.
  fn save(make_change: pure fn(edit Work), cause: Cause = :press) -> ignorable Bool {
    before = copy @work
    if not ledger.change(job, make_change) { return false }
    @left_here = @work
    if @work.marks != before.marks or @work.paper != before.paper {
      @history.record(before, @work, cause)
      forget_words()
    }

    true
  }

  // A press that has nothing to do saves nothing.
  fn save_layer(layer: Layer, cause: Cause) -> ignorable Bool {
    layer == @work.top_layer() or save(it => it.set_layer(layer), cause: cause)
  }

  pub fn draw(marking: Marking) {
    for square in marking.squares {
      var layer = @work.top_layer()
      layer.draw(square, marking.mark, @work.marks)
      open_hint = copy @hint
      if not save_layer(layer, marking.cause) { return }

      // A hint stays while the player is marking its own squares.
      if open_hint is some(given) and layer is :marks(marks) and given.outlasts(square, marks) {
        @remark = :hint(given)
      }
    }
  }

  pub fn revise(revision: Revision) {
    var layer = @work.top_layer()
    match revision {
      :undo => @history.steps_of(@work).undo(edit layer)
      :redo => @history.steps_of(@work).redo(edit layer)
      :wipe => layer.wipe()
      :flag_the_rest => layer.change_marks(it => survey.flag_the_rest(edit it))
      :flag_what_differs => layer.change_marks(it => flag_what_differs(@work.kept, edit it))
      :follow(advice) => layer.change_marks(it => advice.follow(edit it))
    }

    save_layer(layer, if revision is :undo | :redo { :undo_or_redo } else { :press })
  }

  pub fn trace_or_lift() {
    paper: Paper? = if @work.is_tracing() { none } else { Paper {} }
    save(it => it.set_paper(paper))
  }

  // The hint's words stay for as long as the paper shows just what they say.
  pub fn trace_hint(given: Hint) {
    paper = @traced_hint else return
    if save(it => it.set_paper(copy paper)) { @remark = :hint(given) }
  }

  pub fn rule_out() {
    puzzle = job.puzzle
    save(it => it.rule_out(puzzle))
  }

  pub fn keep_answer() {
    puzzle = job.puzzle
    earlier = @work.kept.find(@work.traced_answer(puzzle) else return)
    filing = Filing { position: earlier else @work.kept.size, is_repeat: earlier is not none }
    if save(it => it.keep_answer(puzzle)) { @remark = :filed(filing) }
  }

  // Even a refusal goes through `save`, since a tab that's behind has to catch up instead.
  pub fn put_back(position: Size) {
    (puzzle, is_allowed) = (job.puzzle, @work.can_put_back(position))
    if not save(it => it.put_back(puzzle, position)) { return }
    if is_allowed {
      @remark = :nothing
      @names_kept = true
    } else {
      @remark = :clash(position)
      on.refuse()
    }
  }

  // An unfinished grid isn't checked, so it costs no star.
  pub fn check() {
    if @work.unmarked() > 0 {
      @remark = :unfinished
      return
    }

    puzzle = job.puzzle
    if save(it => it.check_marks(puzzle)) and not @work.is_surveyed { @remark = :not_quite }
  }

  pub fn give_hint(given: Hint) {
    if save(it => it.take_help()) { @remark = :hint(given) }
  }
}
