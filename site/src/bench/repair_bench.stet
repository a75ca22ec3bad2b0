// The second stage of a job: comparing the answers, and adding the clue that leaves only one.
import ../rules/board { Board }
import ../rules/clue { Place }
import ../rules/draft { Draft }
import ../rules/jobs { Job }
import ../wording
import ./light_table { LightTable }
import ./rack { Rack }
import ./tray { Punches, Tray }

pub view RepairBench(job: Job) {
  var extra = Draft.empty
  var pointed: Place? = none
  var picked: List<Size> = []
  live shown: List<Size> = if @picked.is_empty() {
    List.filled_by(job.puzzle.answers.size, answer => answer)
  } else {
    @picked
  }

  <section class="mat" aria-label="The light table" tabindex="-1" autofocus>
    <LightTable
      puzzle={job.puzzle}
      shown={@shown}
      extra={@extra}
      pointed={edit @pointed}
      on.place={@extra.move_to(value, job.puzzle.side)}
    />
    <Rack puzzle={job.puzzle} place={@pointed else @extra.place()} picked={edit @picked}/>
  </section>
  <section class="tools paper" aria-label="Tools" tabindex="-1">
    <p>
      "Your marks are right, and " <b>"{job.puzzle.answers.size} answers"</b>
      " fit them. Each sheet's letter is on the flagged squares that it shades. Add a clue that's true of "
      <em>"just one"</em> "."
    </p>
    <Steps puzzle={job.puzzle} extra={edit @extra}/>
  </section>
}

view Steps(puzzle: Board, edit extra: Draft) {
  <ol class="steps">
    <li>
      <h2 class="eyebrow">"1 · Choose a blank"</h2>
      <Tray kinds={puzzle.tray} chosen={@extra.kind()} on.choose={@extra.choose(value)}/>
    </li>
    <li class.waiting={@extra.kind() is none}>
      <h2 class="eyebrow">"2 · Place it"</h2>
      if @extra.kind() is some(kind) {
        <p class="aside">
          if @extra.place() is some(place) {
            "It's at {wording.place_name(place)}."
          } else {
            "Pick a dotted spot."
          }
          " It counts {kind.reach}."
        </p>
      }
    </li>
    <li class.waiting={@extra.place() is none}>
      <h2 class="eyebrow">"3 · Give it a number"</h2>
      if @extra.place() is some(place) {
        <Punches
          most={place.squares(puzzle.side).size}
          chosen={@extra.clue()?.count}
          on.choose={@extra.number(value)}
        />
      }
    </li>
  </ol>
}
