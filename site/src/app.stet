// The Puzzle Repair Shop. The address names the job that's on the bench, as in "?job=3".
import router
import site
import widgets/dialog
import ./double_press
import ./ledger
import ./rules/work
import ./bench/bench { Bench }
import ./room { Room }
import ./shop { Shop }

const config = site.Config { base: "./" }

// No handler takes away what a player has won, or gives back a star that they've lost.
claim before ledger.Ledger.record(saved, job, _, now) { work.builds_on(saved.work_on(job), now) }

// No handler lets pencil become a mark, or takes away or renumbers a kept answer.
claim before ledger.Ledger.record(saved, job, _, now) {
  work.keeps_pencil_apart(saved.work_on(job), now, job.puzzle)
    and work.spares_kept(saved.work_on(job), now)
}

// No change that lays the paper or pencils on it also touches a star, a mark or a kept answer.
claim before ledger.Ledger.record(_, _, seen, now) {
  if now.paper is not none and now.paper != seen.paper {
    now == work.Work { ..seen, paper: now.paper }
  }
}

// The only other way to change saved work is to start over, which the player has to agree to.
claim never uses Storage.set except [ledger.change, ledger.start_over]
claim before ledger.start_over(_, _) { dialog.confirm returned true }

view Page() {
  task ignore_double_presses { double_press.listen() }

  if router.query("job") is some(id) { <Bench key={id} id={id}/> } else { <Room><Shop/></Room> }
}
