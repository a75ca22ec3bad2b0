// What the player is handed for a repair that holds.
import widgets/dialog
import ../drawing/stars { StarIcon }
import ../ledger
import ../next_job
import ../rules/clue { Clue }
import ../rules/jobs { Job }
import ../rules/work { Star, Work }
import ../wording

pub view Receipt(job: Job, done: Work, extra: Clue, survivor: Size, on.continue_work) {
  puzzle = job.puzzle

  <section class="tools paper receipt" aria-label="Mended" tabindex="-1" autofocus>
    <h2 class="stamp">"Mended"</h2>
    <p class="outcome">
      "Of {puzzle.answers.size} answers, only {wording.letter(survivor)} agrees with your {wording.clue_name(extra)}."
    </p>
    <ul>
      for star in Star.all {
        is_earned = done.has_earned(star)
        <li class.missed={not is_earned}>
          <StarIcon is_earned={is_earned}/>
          if not is_earned { <span class="sr-only">"Missed: "</span> }
          {star.title}
        </li>
      }
    </ul>
    <div class="others">
      if done.repairs.size < puzzle.repairs.size {
        <p>"You've found {done.repairs.size} of this tray's {puzzle.repairs.size} repairs."</p>
        <button class="small" on.click={on.continue_work()}>"Find another"</button>
      } else if puzzle.repairs.size == 1 {
        <p>"That was the only repair in the tray."</p>
      } else {
        <p>"You've found every repair in the tray."</p>
      }
    </div>
    <Departure job={job} done={done}/>
  </section>
}

view Departure(job: Job, done: Work) {
  // `seen` is the work that was showing at the press. It may change while the question is open.
  action start_over(seen: Work) {
    skip if running

    detail = "Your marks, kept answers, repairs and stars for this job will be rubbed out."
    if await dialog.confirm(
      "Start this job over?",
      detail: detail,
      accept: "Rub it all out",
      is_destructive: true,
    ) {
      ledger.start_over(job, seen)
    }
  }

  <div class="decisions">
    <button on.click={start_over(done)}>"Start over"</button>
    if jobs.read_ticket(job.id) is none and next_job.next_order(job.id) is some(order) {
      <a class="button primary" href="?job={order.id}">"Next job"</a>
    } else {
      <button class="primary" on.click={next_job.take_walk_in(job.grade)}>"Take a walk-in"</button>
    }
  </div>
}
