// The first stage of a job: marking the forced squares and flagging the rest.
import icons { Icon }
import widgets/shortcuts
import ../drawing/grid { MarkIcon }
import ../drawing/legend { Legend }
import ../drawing/pencil { PencilIcon }
import ../landmarks
import ../ledger
import ../rules/clue { Kind, all_squares }
import ../rules/hints { Hint }
import ../rules/jobs { Job }
import ../rules/kept { clashes, flag_what_differs, goes_both_ways }
import ../rules/survey { Mark }
import ../rules/tracing { Paper }
import ../rules/work { Layer, Work }
import ./check_note { CheckNote }
import ./commands { Command, Pen, Revision }
import ./hint_note { HintNote }
import ./history { Cause, History }
import ./kept_answers { ClashNote, KeptAnswers }
import ./look { Look }
import ./marking_pad { Marking, MarkingPad }
import ./mat { Mat, show_paper }
import ./paper_note { Filing, Offer, PaperNote }
import ./workbench { Workbench }

// What the shop has last said about the marks or the pencil. It goes when they change.
type Remark = nothing | unfinished | not_quite | hint(Hint) | filed(Filing) | clash(position: Size)

pub view SurveyBench(job: Job) {
  var pen = Pen.shade
  var history = History()
  var remark = Remark.nothing
  var names_kept = false  // A kept answer has been put back, and the paper hasn't changed since.
  var looking: Look? = none
  var listener = shortcuts.Listener()
  var left_here = ledger.work_on(job)  // The work as this tab last left it.
  live work = ledger.work_on(job)
  live hint: Hint? = if @remark is :hint(given) { given } else { none }
  live pen_in_hand = if @pen == :flag and @work.is_tracing() { Pen.shade } else { @pen }
  live both_ways = all_squares(job.puzzle.side).filter(square => goes_both_ways(@work.kept, square))
  live traced_hint = @hint?.traced(job.puzzle, @work.marks)

  // This is read off the grid, so the page can't name an answer that isn't showing.
  live named_position = if @names_kept { @work.kept_on_paper(job.puzzle) } else { none }

  // While a traced hint is open, it has "Rule it out" in its own words.
  live offer: Offer? = if @work.can_rule_out(job.puzzle) and @hint is none {
    :rule_out
  } else if @work.traced_answer(job.puzzle) is not none {
    :keep
  } else {
    none
  }

  // Undo mustn't rub out what was done in another tab.
  task forget_history {
    restart on @work

    if @work == @left_here { return }
    @left_here = @work
    @history = History()
    forget_words()
  }

  // A picture that's removed isn't told that the pointer or the focus has left it.
  task forget_picture {
    restart on @hint

    if @looking?.way == :hint_words { @looking = none }
  }

  // On a phone, a remark may come below the edge of the screen.
  task show_remark {
    run while @remark != :nothing
    restart on @remark

    Window.scroll_into_view(if @remark is :filed(_) { "kept" } else { "remark" })
  }

  task show_laid_paper {
    run while @work.is_tracing()

    show_paper()
  }

  fn forget_words() {
    @remark = :nothing
    @names_kept = false
  }

  // Every change goes through here. Returns false if the tab was behind, and has only caught up.
  fn save(make_change: pure fn(edit Work), cause: Cause = :press) -> ignorable Bool {
    before = copy @work
    if not ledger.change(job, make_change) { return false }
    @left_here = @work
    if @work.top_layer() != before.top_layer() {
      @history.record(before, @work, cause)
      forget_words()
    }

    true
  }

  // A press that has nothing to do saves nothing.
  fn save_layer(layer: Layer, cause: Cause) -> ignorable Bool {
    layer == @work.top_layer() or save(it => it.set_layer(layer), cause: cause)
  }

  fn draw(marking: Marking) {
    for square in marking.squares {
      var layer = @work.top_layer()
      layer.draw(square, marking.mark, @work.marks)
      open_hint = copy @hint
      if not save_layer(layer, marking.cause) { return }

      // A hint stays while the player is marking its own squares.
      if open_hint is some(given) and layer is :marks(marks) and given.outlasts(square, marks) {
        @remark = :hint(given)
      }
    }
  }

  fn revise(revision: Revision) {
    var layer = @work.top_layer()
    match revision {
      :undo => @history.steps_on(layer).undo(edit layer)
      :redo => @history.steps_on(layer).redo(edit layer)
      :wipe => layer.wipe()
      :flag_the_rest => layer.change_marks(it => survey.flag_the_rest(edit it))
      :flag_what_differs => layer.change_marks(it => flag_what_differs(@work.kept, edit it))
      :follow(advice) => layer.change_marks(it => advice.follow(edit it))
    }

    save_layer(layer, if revision is :undo | :redo { :undo_or_redo } else { :press })
  }

  fn trace_or_lift() {
    paper: Paper? = if @work.is_tracing() { none } else { Paper {} }
    save(it => it.set_paper(paper))
  }

  // The hint's words stay for as long as the paper shows just what they say.
  fn trace_hint(given: Hint) {
    paper = @traced_hint else return
    if save(it => it.set_paper(copy paper)) { @remark = :hint(given) }
  }

  fn rule_out() {
    puzzle = job.puzzle
    save(it => it.rule_out(puzzle))
  }

  fn keep_answer() {
    puzzle = job.puzzle
    earlier = @work.kept.find(@work.traced_answer(puzzle) else return)
    filing = Filing { position: earlier else @work.kept.size, is_repeat: earlier is not none }
    if save(it => it.keep_answer(puzzle)) { @remark = :filed(filing) }
  }

  // A refusal changes nothing, but is saved all the same, in case the tab is behind.
  fn put_back(position: Size) {
    (puzzle, is_allowed) = (job.puzzle, @work.can_put_back(position))
    show_paper()
    if not save(it => it.put_back(puzzle, position)) { return }
    if is_allowed {
      @remark = :nothing
      @names_kept = true
    } else {
      @remark = :clash(position)
      Window.scroll_into_view("remark")  // It may have been said already, and scrolled away.
    }
  }

  fn run(command: Command) {
    match command {
      :pick(chosen) => if chosen != :flag or not @work.is_tracing() { @pen = chosen }
      :trace_or_lift => trace_or_lift()
      :revise(revision) => revise(revision)
    }
  }

  // T works with Shift too, as the grid's letters do. Holding it mustn't flap the paper.
  fn type_key(event: KeyEvent) {
    pressed = if event.key == "T" { KeyEvent { ..event, key: "t", shift: false } } else { event }
    command = @listener.press(pressed, commands.keys) else return
    if command != :trace_or_lift or not event.repeat { run(command) }
  }

  // An unfinished grid isn't checked, so it costs no star.
  fn check() {
    if @work.unmarked() > 0 {
      @remark = :unfinished
      return
    }

    puzzle = job.puzzle
    if save(it => it.check_marks(puzzle)) and not @work.is_surveyed { @remark = :not_quite }
  }

  fn ask_for_hint() {
    if hints.hint_for(job.puzzle, @work.marks) is some(given) {
      @looking = none
      if save(it => it.take_help()) { @remark = :hint(given) }
    } else {
      check()
    }
  }

  <Workbench job={job} on.key={type_key(value)}>
    <Mat has_pad aria-label="The puzzle">
      <MarkingPad
        puzzle={job.puzzle}
        marks={@work.marks}
        paper={@work.paper}
        both_ways={@both_ways}
        pen={@pen_in_hand.mark}
        hint={@hint}
        looking={edit @looking}
        on.mark={draw(value)}
      />
      <Pens in_hand={@pen_in_hand} is_tracing={@work.is_tracing()} on.run={run(value)}/>
    </Mat>
    <section class="tools paper" aria-label="Tools" tabindex="-1">
      if @work.paper is some(paper) {
        <PaperNote
          side={job.puzzle.side}
          paper={paper}
          offer={@offer}
          filing={if @remark is :filed(filing) { filing } else { none }}
          named_position={@named_position}
          on.rule_out={rule_out()}
          on.keep={keep_answer()}
        />
      } else {
        <p>
          "Shade or clear each square that's the same in " <em>"every"</em>
          " answer. Flag the ones that can go either way."
        </p>
      }
      <Edits
        is_tracing={@work.is_tracing()}
        can_undo={@history.steps_on(@work.top_layer()).can_undo()}
        can_redo={@history.steps_on(@work.top_layer()).can_redo()}
        on.revise={run(:revise(value))}
      />
      if not @work.is_tracing() {
        <div class="decisions">
          <button on.click={ask_for_hint()}><Icon name={icons.lightbulb}/>"Hint"</button>
          <button class="primary" on.click={check()}>"Check my marks"</button>
        </div>
      }
      <div id="remark" role="status">
        match @remark {
          :nothing | :filed(_) => {}
          :unfinished => <p class="slip">
            "Mark every square first. You have {@work.unmarked()} to go."
          </p>
          :not_quite => <CheckNote puzzle={job.puzzle} marks={@work.marks}/>
          :clash(position) => if @work.kept.get(position) is some(answer) {
            <ClashNote
              side={job.puzzle.side}
              position={position}
              squares={clashes(answer, @work.marks)}
            />
          }
          :hint(given) => <HintNote
            puzzle={job.puzzle}
            hint={given}
            can_trace={@traced_hint is not none}
            is_traced={@work.is_tracing()}
            looking={edit @looking}
            on.follow={run(:revise(:follow(given)))}
            on.trace={trace_hint(given)}
            on.rule_out={rule_out()}
          />
        }
      </div>
      if not @work.kept.is_empty() {
        <KeptAnswers
          side={job.puzzle.side}
          answers={@work.kept}
          is_tracing={@work.is_tracing()}
          named_position={@named_position}
          on.put_back={put_back(value)}
          on.flag={run(:revise(:flag_what_differs))}
        />
      }
      <Legend kinds={Kind.all.filter(kind => job.puzzle.clues.any(it => it.place.kind == kind))}/>
    </section>
  </Workbench>
}

view Edits(is_tracing: Bool, can_undo: Bool, can_redo: Bool, on.revise: Revision) {
  <div id={landmarks.edits} class="edits">
    <button
      class="small icon"
      aria-label="Undo"
      aria-disabled={not can_undo}
      on.click={on.revise(:undo)}
    >
      <Icon name={icons.undo_2}/>
    </button>
    <button
      class="small icon"
      aria-label="Redo"
      aria-disabled={not can_redo}
      on.click={on.revise(:redo)}
    >
      <Icon name={icons.redo_2}/>
    </button>
    <button class="small" on.click={on.revise(:wipe)}><Icon name={icons.eraser}/>"Wipe"</button>
    if not is_tracing {
      <button class="small" on.click={on.revise(:flag_the_rest)}>
        <Icon name={icons.flag}/>"Flag the rest"
      </button>
    }
  </div>
}

view Pens(in_hand: Pen, is_tracing: Bool, on.run: Command) {
  <div class="pens" role="group" aria-label="Pens and paper">
    for choice in Pen.all {
      <button
        aria-pressed={choice == in_hand}
        aria-disabled={is_tracing and choice == :flag}
        on.click={on.run(:pick(choice))}
      >
        if is_tracing and choice != :flag {
          <PencilIcon is_shaded={choice == :shade}/>
        } else {
          <MarkIcon mark={choice.mark}/>
        }
        {choice.label}
      </button>
    }
    <button class="trace" on.click={on.run(:trace_or_lift)}>
      <Icon name={icons.layers_2}/>
      if is_tracing { "Lift" } else { "Trace" }
    </button>
  </div>
}
