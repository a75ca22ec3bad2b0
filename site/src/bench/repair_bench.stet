// The second stage of a job: comparing the answers, and adding the clue that leaves only one.
import ../rules/jobs { Job }
import ./light_table { LightTable }
import ./rack { Rack }

pub view RepairBench(job: Job) {
  var picked: List<Size> = []
  live shown: List<Size> = if @picked.is_empty() {
    List.filled_by(job.puzzle.answers.size, answer => answer)
  } else {
    @picked
  }

  <section class="mat" aria-label="The light table" tabindex="-1" autofocus>
    <LightTable puzzle={job.puzzle} shown={@shown}/>
    <Rack puzzle={job.puzzle} picked={edit @picked}/>
  </section>
  <section class="tools paper" aria-label="Tools" tabindex="-1">
    <p>"Your marks are right, and " <b>"{job.puzzle.answers.size} answers"</b> " fit them."</p>
  </section>
}
