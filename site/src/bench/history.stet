// The steps that Undo and Redo go through in the survey.
import extra/undo
import ../rules/work { Layer, Work }

// What made a change. The changes of one drag share its number.
pub type Cause = press | drag(Int) | undo_or_redo

// The marks' steps wait under the paper, while the pencil has its own.
pub type History { marks: undo.History<Layer>, pencil: undo.History<Layer>, latest_cause: Cause }

pub fn History.new() -> History {
  History {
    marks: undo.History<Layer>.new(),
    pencil: undo.History<Layer>.new(),
    latest_cause: :press,
  }
}

// The steps of the work's top layer.
pub fn History.steps_of(self, work: Work) -> edit undo.History<Layer> {
  if work.is_tracing() { @pencil } else { @marks }
}

// Takes note of a change to the marks or the paper.
pub fn History.record(edit self, before: Work, after: Work, cause: Cause) {
  if before.is_tracing() != after.is_tracing() {
    // Laying or lifting the paper isn't a step, but the mark that's made by ruling out is.
    @pencil.clear()
    if before.marks != after.marks { @marks.record(:marks(before.marks)) }
  } else if @begins_step(cause) {
    @steps_of(before).record(before.top_layer())
  }

  @latest_cause = cause
}

// A whole drag is one step, unless something else changes the grid on the way.
fn History.begins_step(self, cause: Cause) -> Bool {
  match cause {
    :press => true
    :drag(_) => cause != @latest_cause
    :undo_or_redo => false
  }
}
