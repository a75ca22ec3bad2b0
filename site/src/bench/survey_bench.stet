// The first stage of a job: marking the forced squares and flagging the rest. This has the pen, the
// keys and the scrolling, and survey_state.stet has all that changes the work.
import icons { Icon }
import widgets/shortcuts
import ../drawing/legend { Legend }
import ../rules/board { Board }
import ../rules/clue { Kind, all_squares }
import ../rules/hints
import ../rules/jobs { Job }
import ../rules/kept { clashes, goes_both_ways }
import ./check_note { CheckNote }
import ./commands { Command, Pen }
import ./hint_note { HintNote }
import ./kept_answers { ClashNote, KeptAnswers }
import ./look { Look }
import ./marking_pad { MarkingPad }
import ./mat { Mat, show_paper }
import ./paper_note { Offer, PaperNote }
import ./survey_buttons { Edits, Pens }
import ./survey_state { survey_state }
import ./workbench { Workbench }

pub view SurveyBench(job: Job) {
  var pen = Pen.shade
  var looking: Look? = none
  var listener = shortcuts.Listener()

  // A refusal may have been said already, and scrolled away.
  live state = survey_state(job, on.refuse: Window.scroll_into_view("remark"))
  live work = @state.work
  live pen_in_hand = if @pen == :flag and @work.is_tracing() { Pen.shade } else { @pen }
  live both_ways = all_squares(job.puzzle.side).filter(square => goes_both_ways(@work.kept, square))

  // While a traced hint is open, it has "Rule it out" in its own words.
  live offer: Offer? = if @work.can_rule_out(job.puzzle) and @state.hint is none {
    :rule_out
  } else if @work.traced_answer(job.puzzle) is not none {
    :keep
  } else {
    none
  }

  // A picture that's removed isn't told that the pointer or the focus has left it.
  task forget_picture {
    restart on @state.hint

    if @looking?.way == :hint_words { @looking = none }
  }

  // On a phone, a remark may come below the edge of the screen.
  task show_remark {
    run while @state.remark != :nothing
    restart on @state.remark

    Window.scroll_into_view(if @state.remark is :filed(_) { "kept" } else { "remark" })
  }

  task show_laid_paper {
    run while @work.is_tracing()

    show_paper()
  }

  fn run(command: Command) {
    match command {
      :pick(chosen) => if chosen != :flag or not @work.is_tracing() { @pen = chosen }
      :trace_or_lift => @state.trace_or_lift()
      :revise(revision) => @state.revise(revision)
    }
  }

  // T works with Shift too, as the grid's letters do. Holding it mustn't flap the paper.
  fn type_key(event: KeyEvent) {
    pressed = if event.key == "T" { KeyEvent { ..event, key: "t", shift: false } } else { event }
    command = @listener.press(pressed, commands.keys) else return
    if command != :trace_or_lift or not event.repeat { run(command) }
  }

  // There's no hint to give once every mark is right.
  fn ask_for_hint() {
    if hints.hint_for(job.puzzle, @work.marks) is some(given) {
      @looking = none
      @state.give_hint(given)
    } else {
      @state.check()
    }
  }

  fn put_back(position: Size) {
    show_paper()
    @state.put_back(position)
  }

  <Workbench job={job} on.key={type_key(value)}>
    <Mat has_pad aria-label="The puzzle">
      <MarkingPad
        puzzle={job.puzzle}
        marks={@work.marks}
        paper={@work.paper}
        both_ways={@both_ways}
        pen={@pen_in_hand.mark}
        hint={@state.hint}
        looking={edit @looking}
        on.mark={@state.draw(value)}
      />
      <Pens in_hand={@pen_in_hand} is_tracing={@work.is_tracing()} on.run={run(value)}/>
    </Mat>
    <section class="tools paper" aria-label="Tools" tabindex="-1">
      if @work.paper is some(paper) {
        <PaperNote
          side={job.puzzle.side}
          paper={paper}
          offer={@offer}
          filing={if @state.remark is :filed(filing) { filing } else { none }}
          named_position={@state.named_position}
          on.rule_out={@state.rule_out()}
          on.keep={@state.keep_answer()}
        />
      } else {
        <p>
          "Shade or clear each square that's the same in " <em>"every"</em>
          " answer. Flag the ones that can go either way."
        </p>
      }
      <Edits
        is_tracing={@work.is_tracing()}
        can_undo={@state.can_undo}
        can_redo={@state.can_redo}
        on.revise={@state.revise(value)}
      />
      if not @work.is_tracing() {
        <div class="decisions">
          <button on.click={ask_for_hint()}><Icon name={icons.lightbulb}/>"Hint"</button>
          <button class="primary" on.click={@state.check()}>"Check my marks"</button>
        </div>
      }
      <div id="remark" role="status">
        <RemarkNote puzzle={job.puzzle} state={@state} looking={edit @looking}/>
      </div>
      if not @work.kept.is_empty() {
        <KeptAnswers
          side={job.puzzle.side}
          answers={@work.kept}
          is_tracing={@work.is_tracing()}
          named_position={@state.named_position}
          on.put_back={put_back(value)}
          on.flag={@state.revise(:flag_what_differs)}
        />
      }
      <Legend kinds={Kind.all.filter(kind => job.puzzle.clues.any(it => it.place.kind == kind))}/>
    </section>
  </Workbench>
}

view RemarkNote(puzzle: Board, state: survey_state, edit looking: Look?) {
  match state.remark {
    :nothing | :filed(_) => {}
    :unfinished => <p class="slip">
      "Mark every square first. You have {state.work.unmarked()} to go."
    </p>
    :not_quite => <CheckNote puzzle={puzzle} marks={state.work.marks}/>
    :clash(position) => if state.work.kept.get(position) is some(answer) {
      <ClashNote
        side={puzzle.side}
        position={position}
        squares={clashes(answer, state.work.marks)}
      />
    }
    :hint(given) => <HintNote
      puzzle={puzzle}
      hint={given}
      can_trace={state.traced_hint is not none}
      is_traced={state.work.is_tracing()}
      looking={edit @looking}
      on.follow={state.revise(:follow(given))}
      on.trace={state.trace_hint(given)}
      on.rule_out={state.rule_out()}
    />
  }
}
