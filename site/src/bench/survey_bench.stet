// The first stage of a job: marking the forced squares and flagging the rest.
import icons { Icon }
import extra/undo
import widgets/shortcuts
import ../drawing/grid { MarkIcon }
import ../drawing/legend { Legend }
import ../drawing/pencil { PencilIcon }
import ../landmarks
import ../ledger
import ../rules/clue { Kind, all_squares }
import ../rules/hints { Hint }
import ../rules/jobs { Job }
import ../rules/kept { clashes, flag_what_differs, goes_both_ways }
import ../rules/survey { Mark }
import ../rules/tracing { Paper }
import ../rules/work { Work }
import ./check_note { CheckNote }
import ./commands { Command, Pen, Revision }
import ./hint_note { HintNote }
import ./kept_answers { ClashNote, KeptAnswers }
import ./look { Look }
import ./marking_pad { Marking, MarkingPad }
import ./mat { Mat, show_paper }
import ./paper_note { Filing, Offer, PaperNote }
import ./workbench { Workbench }

// What the shop has last said about the marks or the pencil. It goes when they change.
type Remark = nothing | unfinished | not_quite | hint(Hint) | filed(Filing) | clash(position: Size)

pub view SurveyBench(job: Job) {
  var pen = Pen.shade
  var history = undo.History<List<Mark>>.new()
  var pencil_history = undo.History<Paper>.new()
  var latest_drag: Int? = none  // The drag that made the latest step, if one did.
  var remark = Remark.nothing
  var names_kept = false  // A kept answer has been put back, and the paper hasn't changed since.
  var looking: Look? = none
  var listener = shortcuts.Listener()
  var left_here = ledger.work_on(job)  // The work as this tab last left it.
  live work = ledger.work_on(job)
  live hint: Hint? = if @remark is :hint(given) { given } else { none }
  live pen_in_hand = if @pen == :flag and @work.is_tracing() { Pen.shade } else { @pen }
  live both_ways = all_squares(job.puzzle.side).filter(square => goes_both_ways(@work.kept, square))
  live traced_hint = @hint?.traced(job.puzzle, @work.marks)

  // This is read off the grid, so the page can't name an answer that isn't showing.
  live named_position = if @names_kept { @work.kept_on_paper(job.puzzle) } else { none }

  // While a traced hint is open, it has "Rule it out" in its own words.
  live offer: Offer? = if @work.can_rule_out(job.puzzle) and @hint is none {
    :rule_out
  } else if @work.traced_answer(job.puzzle) is not none {
    :keep
  } else {
    none
  }

  // Undo mustn't rub out what was done in another tab.
  task forget_history {
    restart on @work

    if @work == @left_here { return }
    @left_here = @work
    @history.clear()
    @pencil_history.clear()
    @latest_drag = none
    @remark = :nothing
    @names_kept = false
  }

  // A picture that's removed isn't told that the pointer or the focus has left it.
  task forget_picture {
    restart on @hint

    if @looking?.way == :hint_words { @looking = none }
  }

  // On a phone, a remark may come below the edge of the screen.
  task show_remark {
    run while @remark != :nothing
    restart on @remark

    Window.scroll_into_view(if @remark is :filed(_) { "kept" } else { "remark" })
  }

  task show_laid_paper {
    run while @work.is_tracing()

    show_paper()
  }

  fn change(make_change: pure fn(edit Work)) {
    if ledger.change(job, make_change) { @left_here = @work }
  }

  fn save(marks: [Mark]) { change(it => it.set_marks(marks)) }

  // Whatever was said or dragged before this belongs to the old paper.
  fn save_paper(paper: Paper?) {
    change(it => it.set_paper(paper))
    @latest_drag = none
    @remark = :nothing
    @names_kept = false
  }

  fn lay_or_lift(paper: Paper?) {
    save_paper(paper)
    @pencil_history.clear()
  }

  // A whole drag is one step to undo, unless something else changes the grid on the way.
  fn begins_step(marking: Marking) -> Bool { marking.drag is none or marking.drag != @latest_drag }

  fn put(marking: Marking) {
    // One move of a drag can cross several squares, and the first may find that the tab was behind.
    if @work != @left_here { return }
    if @work.paper is some(paper) { put_pencil(marking, paper) } else { put_mark(marking) }
  }

  fn put_mark(marking: Marking) {
    var marks = copy @work.marks
    if marks[marking.square] == marking.mark { return }
    if begins_step(marking) { @history.record(marks) }
    @latest_drag = marking.drag
    marks[marking.square] = marking.mark
    save(marks)
    if @hint?.outlasts(marking.square, marks) != true { @remark = :nothing }
  }

  fn put_pencil(marking: Marking, before: Paper) {
    var paper = copy before
    paper.draw(@work.marks, marking.square, marking.mark)
    if paper == before { return }
    if begins_step(marking) { @pencil_history.record(before) }
    save_paper(paper)
    @latest_drag = marking.drag
  }

  // The hint's words stay for as long as the paper shows just what they say.
  fn trace_hint(given: Hint) {
    lay_or_lift(@traced_hint else return)
    @remark = :hint(given)
  }

  fn rule_out() {
    (puzzle, before) = (job.puzzle, copy @work.marks)
    change(it => it.rule_out(puzzle))
    if @work.marks != before { @history.record(before) }
    @pencil_history.clear()
    @remark = :nothing
  }

  fn keep_answer() {
    puzzle = job.puzzle
    answer = @work.traced_answer(puzzle) else return
    earlier = @work.kept.find(answer)
    @remark =
      :filed(Filing { position: earlier else @work.kept.size, is_repeat: earlier is not none })
    change(it => it.keep_answer(puzzle))
  }

  fn put_back(position: Size) {
    (puzzle, before) = (job.puzzle, copy @work.paper)
    change(it => it.put_back(puzzle, position))
    show_paper()
    if @work != @left_here { return }  // The tab was behind, and has only caught up.
    if @work.kept_on_paper(puzzle) != position {
      @remark = :clash(position)
      Window.scroll_into_view("remark")  // It may have been said already, and scrolled away.
      return
    }

    if @work.paper != before {
      if before is some(paper) { @pencil_history.record(paper) } else { @pencil_history.clear() }
      @latest_drag = none
    }

    @remark = :nothing
    @names_kept = true
  }

  fn run(command: Command) {
    match command {
      :pick(chosen) => if chosen != :flag or not @work.is_tracing() { @pen = chosen }
      :trace_or_lift => lay_or_lift(if @work.is_tracing() { none } else { Paper {} })
      :revise(revision) => if @work.paper is some(paper) {
        revise_pencil(revision, paper)
      } else {
        revise_marks(revision)
      }
    }
  }

  // T works with Shift too, as the grid's letters do. Holding it mustn't flap the paper.
  fn type_key(event: KeyEvent) {
    pressed = if event.key == "T" { KeyEvent { ..event, key: "t", shift: false } } else { event }
    command = @listener.press(pressed, commands.keys) else return
    if command != :trace_or_lift or not event.repeat { run(command) }
  }

  fn revise_marks(revision: Revision) {
    var marks = copy @work.marks
    match revision {
      :undo => @history.undo(edit marks)
      :redo => @history.redo(edit marks)
      :wipe => @history.change(edit marks, it => it.fill(:blank))
      :flag_the_rest => @history.change(edit marks, it => survey.flag_the_rest(edit it))
      :flag_what_differs =>
        @history.change(edit marks, it => flag_what_differs(@work.kept, edit it))
      :follow(advice) => @history.change(edit marks, it => advice.follow(edit it))
    }

    if marks == @work.marks { return }
    save(marks)
    @latest_drag = none
    @remark = :nothing
  }

  fn revise_pencil(revision: Revision, before: Paper) {
    var paper = copy before
    match revision {
      :undo => @pencil_history.undo(edit paper)
      :redo => @pencil_history.redo(edit paper)
      :wipe => @pencil_history.change(edit paper, it => it.pencil.clear())
      :flag_the_rest | :flag_what_differs | :follow(_) => {}
    }

    if paper != before { save_paper(paper) }
  }

  // An unfinished grid isn't checked, so it costs no star.
  fn check() {
    if @work.unmarked() > 0 {
      @remark = :unfinished
      return
    }

    puzzle = job.puzzle
    change(it => it.check_marks(puzzle))
    if not @work.is_surveyed { @remark = :not_quite }
  }

  fn ask_for_hint() {
    if hints.hint_for(job.puzzle, @work.marks) is some(given) {
      @remark = :hint(given)
      @looking = none
      change(it => it.take_help())
    } else {
      check()
    }
  }

  <Workbench job={job} on.key={type_key(value)}>
    <Mat has_pad aria-label="The puzzle">
      <MarkingPad
        puzzle={job.puzzle}
        marks={@work.marks}
        paper={@work.paper}
        both_ways={@both_ways}
        pen={@pen_in_hand.mark}
        hint={@hint}
        looking={edit @looking}
        on.mark={put(value)}
      />
      <Pens in_hand={@pen_in_hand} is_tracing={@work.is_tracing()} on.run={run(value)}/>
    </Mat>
    <section class="tools paper" aria-label="Tools" tabindex="-1">
      if @work.paper is some(paper) {
        <PaperNote
          side={job.puzzle.side}
          paper={paper}
          offer={@offer}
          filing={if @remark is :filed(filing) { filing } else { none }}
          named_position={@named_position}
          on.rule_out={rule_out()}
          on.keep={keep_answer()}
        />
      } else {
        <p>
          "Shade or clear each square that's the same in " <em>"every"</em>
          " answer. Flag the ones that can go either way."
        </p>
      }
      <Edits
        is_tracing={@work.is_tracing()}
        can_undo={if @work.is_tracing() { @pencil_history.can_undo() } else { @history.can_undo() }}
        can_redo={if @work.is_tracing() { @pencil_history.can_redo() } else { @history.can_redo() }}
        on.revise={run(:revise(value))}
      />
      if not @work.is_tracing() {
        <div class="decisions">
          <button on.click={ask_for_hint()}><Icon name={icons.lightbulb}/>"Hint"</button>
          <button class="primary" on.click={check()}>"Check my marks"</button>
        </div>
      }
      <div id="remark" role="status">
        match @remark {
          :nothing | :filed(_) => {}
          :unfinished => <p class="slip">
            "Mark every square first. You have {@work.unmarked()} to go."
          </p>
          :not_quite => <CheckNote puzzle={job.puzzle} marks={@work.marks}/>
          :clash(position) => if @work.kept.get(position) is some(answer) {
            <ClashNote
              side={job.puzzle.side}
              position={position}
              squares={clashes(answer, @work.marks)}
            />
          }
          :hint(given) => <HintNote
            puzzle={job.puzzle}
            hint={given}
            can_trace={@traced_hint is not none}
            is_traced={@work.is_tracing()}
            looking={edit @looking}
            on.follow={run(:revise(:follow(given)))}
            on.trace={trace_hint(given)}
            on.rule_out={rule_out()}
          />
        }
      </div>
      if not @work.kept.is_empty() {
        <KeptAnswers
          side={job.puzzle.side}
          answers={@work.kept}
          is_tracing={@work.is_tracing()}
          named_position={@named_position}
          on.put_back={put_back(value)}
          on.flag={run(:revise(:flag_what_differs))}
        />
      }
      <Legend kinds={Kind.all.filter(kind => job.puzzle.clues.any(it => it.place.kind == kind))}/>
    </section>
  </Workbench>
}

view Edits(is_tracing: Bool, can_undo: Bool, can_redo: Bool, on.revise: Revision) {
  <div id={landmarks.edits} class="edits">
    <button
      class="small icon"
      aria-label="Undo"
      aria-disabled={not can_undo}
      on.click={on.revise(:undo)}
    >
      <Icon name={icons.undo_2}/>
    </button>
    <button
      class="small icon"
      aria-label="Redo"
      aria-disabled={not can_redo}
      on.click={on.revise(:redo)}
    >
      <Icon name={icons.redo_2}/>
    </button>
    <button class="small" on.click={on.revise(:wipe)}><Icon name={icons.eraser}/>"Wipe"</button>
    if not is_tracing {
      <button class="small" on.click={on.revise(:flag_the_rest)}>
        <Icon name={icons.flag}/>"Flag the rest"
      </button>
    }
  </div>
}

view Pens(in_hand: Pen, is_tracing: Bool, on.run: Command) {
  <div class="pens" role="group" aria-label="Pens and paper">
    for choice in Pen.all {
      <button
        aria-pressed={choice == in_hand}
        aria-disabled={is_tracing and choice == :flag}
        on.click={on.run(:pick(choice))}
      >
        if is_tracing and choice != :flag {
          <PencilIcon is_shaded={choice == :shade}/>
        } else {
          <MarkIcon mark={choice.mark}/>
        }
        {choice.label}
      </button>
    }
    <button class="trace" on.click={on.run(:trace_or_lift)}>
      <Icon name={icons.layers_2}/>
      if is_tracing { "Lift" } else { "Trace" }
    </button>
  </div>
}
