// The first stage of a job: marking the forced squares and flagging the rest.
import icons { Icon }
import extra/undo
import widgets/shortcuts
import ../drawing/grid { MarkIcon }
import ../drawing/legend { Legend }
import ../ledger
import ../rules/clue { Kind }
import ../rules/hints { Hint }
import ../rules/jobs { Job }
import ../rules/survey { Mark }
import ../rules/work { Work }
import ./check_note { CheckNote }
import ./commands { Command, Pen }
import ./hint_note { HintNote }
import ./look { Look }
import ./marking_pad { Marking, MarkingPad }
import ./workbench { Workbench }

// What the shop has last said about the marks. It goes when they change.
type Remark = nothing | unfinished | not_quite | hint(Hint)

pub view SurveyBench(job: Job) {
  var pen = Pen.shade
  var history = undo.History<List<Mark>>.new()
  var latest_drag: Int? = none  // The drag that made the latest step, if one did.
  var remark = Remark.nothing
  var looking: Look? = none
  var listener = shortcuts.Listener()
  var left_here = ledger.work_on(job)  // The work as this tab last left it.
  live work = ledger.work_on(job)
  live hint: Hint? = if @remark is :hint(given) { given } else { none }

  // Undo mustn't rub out what was done in another tab.
  task forget_history {
    restart on @work

    if @work == @left_here { return }
    @left_here = @work
    @history.clear()
    @latest_drag = none
    @remark = :nothing
  }

  // A picture that's removed isn't told that the pointer or the focus has left it.
  task forget_picture {
    restart on @hint

    if @looking?.way == :hint_words { @looking = none }
  }

  // On a phone, a remark may come below the edge of the screen.
  task show_remark {
    run while @remark != :nothing
    restart on @remark

    Window.scroll_into_view("remark")
  }

  fn change(make_change: pure fn(edit Work)) {
    if ledger.change(job, make_change) { @left_here = @work }
  }

  fn save(marks: [Mark]) { change(it => it.set_marks(marks)) }

  // A whole drag is one step to undo, unless something else changes the grid on the way.
  fn put(marking: Marking) {
    var marks = copy @work.marks
    if marks[marking.square] == marking.mark { return }
    if marking.drag is none or marking.drag != @latest_drag { @history.record(marks) }
    @latest_drag = marking.drag
    marks[marking.square] = marking.mark
    save(marks)
    if @hint?.outlasts(marking.square, marks) != true { @remark = :nothing }
  }

  fn run(command: Command) {
    var marks = copy @work.marks
    match command {
      :pick(chosen) => @pen = chosen
      :undo => @history.undo(edit marks)
      :redo => @history.redo(edit marks)
      :wipe => @history.change(edit marks, it => it.fill(:blank))
      :flag_the_rest => @history.change(edit marks, it => survey.flag_the_rest(edit it))
      :follow(advice) => @history.change(edit marks, it => advice.follow(edit it))
    }

    if marks == @work.marks { return }
    save(marks)
    @latest_drag = none
    @remark = :nothing
  }

  // An unfinished grid isn't checked, so it costs no star.
  fn check() {
    if @work.unmarked() > 0 {
      @remark = :unfinished
      return
    }

    puzzle = job.puzzle
    change(it => it.check_marks(puzzle))
    if not @work.is_surveyed { @remark = :not_quite }
  }

  fn ask_for_hint() {
    if hints.hint_for(job.puzzle, @work.marks) is some(given) {
      @remark = :hint(given)
      @looking = none
      change(it => it.take_help())
    } else {
      check()
    }
  }

  <Workbench
    job={job}
    on.key={if @listener.press(value, commands.keys) is some(command) { run(command) }}
  >
    <section class="mat" aria-label="The puzzle" tabindex="-1" autofocus>
      <MarkingPad
        puzzle={job.puzzle}
        marks={@work.marks}
        pen={@pen.mark}
        hint={@hint}
        looking={edit @looking}
        on.mark={put(value)}
      />
      <Pens pen={edit @pen}/>
    </section>
    <section class="tools paper" aria-label="Tools" tabindex="-1">
      <p>
        "Shade or clear each square that's the same in " <em>"every"</em>
        " answer. Flag the ones that can go either way."
      </p>
      <Edits can_undo={@history.can_undo()} can_redo={@history.can_redo()} on.run={run(value)}/>
      <div class="decisions">
        <button on.click={ask_for_hint()}><Icon name={icons.lightbulb}/>"Hint"</button>
        <button class="primary" on.click={check()}>"Check my marks"</button>
      </div>
      <div id="remark" role="status">
        match @remark {
          :nothing => {}
          :unfinished => <p class="slip">
            "Mark every square first. You have {@work.unmarked()} to go."
          </p>
          :not_quite => <CheckNote puzzle={job.puzzle} marks={@work.marks}/>
          :hint(given) => <HintNote
            puzzle={job.puzzle}
            hint={given}
            looking={edit @looking}
            on.follow={run(:follow(given))}
          />
        }
      </div>
      <Legend kinds={Kind.all.filter(kind => job.puzzle.clues.any(it => it.place.kind == kind))}/>
    </section>
  </Workbench>
}

view Edits(can_undo: Bool, can_redo: Bool, on.run: Command) {
  <div class="edits">
    <button
      class="small icon"
      aria-label="Undo"
      aria-disabled={not can_undo}
      on.click={on.run(:undo)}
    >
      <Icon name={icons.undo_2}/>
    </button>
    <button
      class="small icon"
      aria-label="Redo"
      aria-disabled={not can_redo}
      on.click={on.run(:redo)}
    >
      <Icon name={icons.redo_2}/>
    </button>
    <button class="small" on.click={on.run(:wipe)}><Icon name={icons.eraser}/>"Wipe"</button>
    <button class="small" on.click={on.run(:flag_the_rest)}>
      <Icon name={icons.flag}/>"Flag the rest"
    </button>
  </div>
}

view Pens(edit pen: Pen) {
  <div class="pens" role="group" aria-label="Pens">
    for choice in Pen.all {
      <button aria-pressed={choice == @pen} on.click={@pen = choice}>
        <MarkIcon mark={choice.mark}/>
        {choice.label}
      </button>
    }
  </div>
}
