// The second stage of a job: comparing the answers, and adding the clue that leaves only one.
import icons { Icon }
import ../landmarks
import ../ledger
import ../rules/board { Board }
import ../rules/clue { Place }
import ../rules/draft { Draft, State }
import ../rules/jobs { Job }
import ../rules/verdict { Verdict, judge }
import ../wording
import ./light_table { LightTable }
import ./mat { Mat }
import ./rack { Rack }
import ./receipt { Receipt }
import ./tray { Punches, Tray }
import ./verdict_note { VerdictNote }
import ./workbench { Workbench }

fn transparencies_to_show(puzzle: Board, picked: [Size], outcome: Verdict?) -> List<Size> {
  if not picked.is_empty() { return picked }
  outcome?.witnesses() else puzzle.answer_positions()
}

table advice(hinted: State) -> Str {
  :held(_)   => "This blank can mend it. Find where."
  :placed(_) => "One answer has a count of its own here. Find its number."
  else       => "This clue will do it."
}

pub view RepairBench(job: Job) {
  var extra = Draft.resume(job.puzzle, ledger.work_on(job).repairs)
  var hinted: State? = none
  var pointed: Place? = none
  var picked: List<Size> = []
  live work = ledger.work_on(job)
  live outcome = @extra.tested_clue().map(tested => judge(job.puzzle, tested))
  live shown = transparencies_to_show(job.puzzle, @picked, @outcome)

  // The repair that a hint led to may be the one that has just been found.
  task forget_hint {
    restart on @work.repairs

    @hinted = none
  }

  // Another tab may have started the job over and come this far again, without this repair.
  task drop_old_receipt {
    restart on @work.repairs

    if @outcome is some(:mended(_)) and not @work.repairs.any(it => @extra.tested_clue() == it) {
      (@extra, @picked) = (Draft.resume(job.puzzle, @work.repairs), [])
    }
  }

  fn ask_for_hint() {
    if not ledger.change(job, it => it.take_help()) { return }
    @extra.nudge(@work.repairs)
    @hinted = @extra.state
  }

  fn test_repair() {
    var submitted = copy @extra
    (puzzle, finished) = (job.puzzle, submitted.submit() else return)
    if not ledger.change(job, it => { _ = it.try_repair(puzzle, finished) }) { return }
    (@extra, @picked, @pointed) = (submitted, [], none)
    Window.scroll_into_view("verdict")
  }

  <Workbench job={job}>
    <Mat id="table" aria-label="The light table">
      // The guard against double presses finds the grid by its id.
      <LightTable
        id={landmarks.light_table}
        puzzle={job.puzzle}
        shown={@shown}
        extra={@extra}
        is_fixed={@outcome is some(:mended(_))}
        pointed={edit @pointed}
        on.place={@extra.move_to(value)}
      />
      <Rack
        puzzle={job.puzzle}
        kept={@work.kept}
        place={@pointed else @extra.place()}
        tested={@extra.tested_clue()}
        picked={edit @picked}
      />
    </Mat>
    if @extra.state is :tested(tested) and @outcome is some(:mended(survivor)) {
      <Receipt
        job={job}
        done={@work}
        extra={tested}
        survivor={survivor}
        on.continue_work={
          @extra = Draft(job.puzzle)
          Window.focus("table")
        }
      />
    } else {
      <section class="tools paper" aria-label="Tools" tabindex="-1">
        <p>
          "Your marks are right, and " <b>"{job.puzzle.answers.size} answers"</b>
          " fit them. Add a clue that's true of " <em>"just one"</em> "."
        </p>
        <Steps puzzle={job.puzzle} extra={edit @extra}/>
        <div class="decisions">
          <button on.click={ask_for_hint()}><Icon name={icons.lightbulb}/>"Hint"</button>
          <button class="primary" disabled={@extra.clue() is none} on.click={test_repair()}>
            "Test the repair"
          </button>
        </div>
        <div id="verdict" role="status">
          if @hinted == @extra.state { <p class="slip">{advice(@extra.state)}</p> }
          if @extra.state is :tested(failed) { <VerdictNote puzzle={job.puzzle} extra={failed}/> }
        </div>
        if @outcome is none {
          <p class="aside footnote">
            "Each answer is a tinted sheet, with its letter on the flagged squares that it shades. "
            "Red frames and dots show what your clue counts. "
            "Pick sheets under the table to see them by themselves."
          </p>
        }
      </section>
    }
  </Workbench>
}

view Steps(puzzle: Board, edit extra: Draft) {
  <ol class="steps">
    <li>
      <h2 class="eyebrow">"1 · Choose a blank"</h2>
      <Tray kinds={puzzle.tray} chosen={@extra.kind()} on.choose={@extra.choose(value)}/>
    </li>
    <li class.waiting={@extra.kind() is none}>
      <h2 class="eyebrow">"2 · Place it"</h2>
      if @extra.kind() is some(kind) {
        <p class="aside">
          if @extra.place() is some(place) {
            "It's at {wording.place_name(place)}."
          } else {
            "Pick a dotted spot."
          }
          " It counts {kind.reach}."
        </p>
      }
    </li>
    <li class.waiting={@extra.place() is none}>
      <h2 class="eyebrow">"3 · Give it a number"</h2>
      if @extra.place() is some(place) {
        <Punches
          most={place.squares(puzzle.side).size}
          chosen={@extra.clue()?.count}
          on.choose={@extra.number(value)}
        />
      }
    </li>
  </ol>
}
