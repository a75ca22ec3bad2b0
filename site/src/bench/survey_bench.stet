// The first stage of a job: marking the forced squares and flagging the rest.
import icons { Icon }
import extra/undo
import widgets/shortcuts
import ../drawing/grid { MarkIcon }
import ../drawing/legend { Legend }
import ../ledger
import ../rules/clue { Kind }
import ../rules/hints { Hint }
import ../rules/jobs { Job }
import ../rules/survey { Mark }
import ./commands { Command, Pen }
import ./hint_note { HintNote }
import ./marking_pad { Marking, MarkingPad }

pub view SurveyBench(job: Job) {
  var pen = Pen.shade
  var history = undo.History<List<Mark>>.new()
  var hint: Hint? = none
  var listener = shortcuts.Listener()
  live work = ledger.work_on(job)

  // Undo mustn't rub out what was done in another tab.
  task forget_history {
    restart on ledger.outside_changes

    @history.clear()
    @hint = none
  }

  fn save(marks: [Mark]) { ledger.change(job, it => it.marks = marks) }

  // A whole drag is one step to undo.
  fn put(marking: Marking) {
    var marks = copy @work.marks
    if marks[marking.square] == marking.mark { return }
    if not marking.continues_drag { @history.record(marks) }
    marks[marking.square] = marking.mark
    save(marks)
    if @hint is some(shown) and not shown.outlasts(marking.square, marks) { @hint = none }
  }

  fn ask_for_hint() {
    @hint = hints.hint_for(job.puzzle, @work.marks)
    ledger.change(job, it => it.take_help())
  }

  fn run(command: Command) {
    var marks = copy @work.marks
    match command {
      :pick(chosen) => @pen = chosen
      :undo => @history.undo(edit marks)
      :redo => @history.redo(edit marks)
      :wipe => @history.change(edit marks, it => it.fill(:blank))
      :flag_the_rest => @history.change(edit marks, it => survey.flag_the_rest(edit it))
      :follow(advice) => @history.change(edit marks, it => advice.follow(edit it))
    }

    if marks == @work.marks { return }
    save(marks)
    @hint = none
  }

  <div
    class="stage"
    on.keydown={if @listener.press(event, commands.keys) is some(command) { run(command) }}
  >
    <section class="mat" aria-label="The puzzle" tabindex="-1" autofocus>
      <MarkingPad
        puzzle={job.puzzle}
        marks={@work.marks}
        pen={@pen.mark}
        hint={@hint}
        on.mark={put(value)}
      />
      <Pens pen={edit @pen}/>
    </section>
    <section class="tools paper" aria-label="Tools" tabindex="-1">
      <p>
        "Shade or clear each square that's the same in " <em>"every"</em>
        " answer. Flag the ones that can go either way."
      </p>
      <div class="edits">
        <button
          class="small icon"
          aria-label="Undo"
          aria-disabled={not @history.can_undo()}
          on.click={run(:undo)}
        >
          <Icon name={icons.undo_2}/>
        </button>
        <button
          class="small icon"
          aria-label="Redo"
          aria-disabled={not @history.can_redo()}
          on.click={run(:redo)}
        >
          <Icon name={icons.redo_2}/>
        </button>
        <button class="small" on.click={run(:wipe)}><Icon name={icons.eraser}/>"Wipe"</button>
        <button class="small" on.click={run(:flag_the_rest)}>
          <Icon name={icons.flag}/>"Flag the rest"
        </button>
      </div>
      <div class="decisions">
        <button on.click={ask_for_hint()}><Icon name={icons.lightbulb}/>"Hint"</button>
      </div>
      <div role="status">
        if @hint is some(shown) {
          <HintNote puzzle={job.puzzle} hint={shown} on.follow={run(:follow(shown))}/>
        }
      </div>
      <Legend kinds={Kind.all.filter(kind => job.puzzle.clues.any(it => it.place.kind == kind))}/>
    </section>
  </div>
}

view Pens(edit pen: Pen) {
  <div class="pens" role="group" aria-label="Pens">
    for choice in Pen.all {
      <button aria-pressed={choice == @pen} on.click={@pen = choice}>
        <MarkIcon mark={choice.mark}/>
        {choice.label}
      </button>
    }
  </div>
}
