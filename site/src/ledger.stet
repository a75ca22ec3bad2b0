// The player's work on every job, which is saved in the browser at each change.
import json { Json }
import storage
import ./rules/jobs { Job, Ticket }
import ./rules/work { Work, has_nothing_drawn }

pub data Ledger { jobs: Map<Text, Work> = Map() }
Ledger is Json

data RawLedger { jobs: Map<Text, json.RawJson> }
RawLedger is Json

live saved = storage.slot("repair-shop", Ledger {}, from_text: read_ledger)

// A job that can't be read is left out, so that it doesn't take the others with it.
fn read_ledger(text: Str) -> Ledger? {
  // Stet only checks a Ledger's layout against saved/ if it's read whole.
  if json.try_decode<Ledger>(text) is some(whole) { return whole }

  var ledger = Ledger {}
  for id, raw in (try json.try_decode<RawLedger>(text)).jobs {
    ledger.jobs[id] = json.try_decode<Work>(raw.text()) else continue
  }

  ledger
}

fn Ledger.entry(self, id: Str) -> Work { @jobs.get(id) else Work {} }

pub fn Ledger.work_on(self, job: Job) -> Work {
  claim result == (@jobs.get(job.id) else Work {}).fitted_to(job.puzzle)

  @entry(job.id).fitted_to(job.puzzle)
}

spec fn spares_others(was: Ledger, now: Ledger, job: Job) -> Bool {
  every id: Text { id == job.id or now.jobs.get(id) == was.jobs.get(id) }
}

fn Ledger.record(edit self, job: Job, seen: Work, done: Work) {
  // Nobody replaces work that they haven't seen.
  proved require @work_on(job) == seen
  claim @jobs.get(job.id) == done
  claim spares_others(old self, self, job)

  @jobs[job.id] = done
}

fn Ledger.rub_out(edit self, job: Job, seen: Work) {
  proved require @work_on(job) == seen
  claim @entry(job.id) == Work {}
  claim spares_others(old self, self, job)

  @jobs[job.id] = Work {}
}

// A walk-in's board is too slow to set for a link, so this alone goes by work that isn't fitted.
fn Ledger.unfinished_walk_ins(self) -> List<Ticket> {
  claim every ticket: Ticket {
    result.has(ticket) == any id, done in @jobs {
      jobs.read_ticket(id) == ticket and not has_nothing_drawn(done) and done.stage() != :mended
    }
  }

  @jobs.keys()
    .filter(id => @entry(id).is_begun() and @entry(id).stage() != :mended)
    .filter_map(id => jobs.read_ticket(id))
}

pub live unfinished_walk_ins = @saved.value.unfinished_walk_ins()

pub fn work_on(job: Job) -> Work { @saved.value.work_on(job) }

// Returns false if another tab has changed this job, and this one hadn't heard. Then the work stays
// as it is, and this tab catches up.
pub fn change(job: Job, make_change: pure fn(edit Work)) -> Bool {
  seen = work_on(job)
  @saved.change(ledger => {
    var work = ledger.work_on(job)
    if work != seen { return false }
    make_change(edit work)
    ledger.record(job, seen, work)
    true
  })
}

// `seen` is the work that the player agreed to lose. If the job has any other by now, that stays,
// and this tab catches up.
pub fn start_over(job: Job, seen: Work) {
  @saved.change(ledger => if ledger.work_on(job) == seen { ledger.rub_out(job, seen) })
}
