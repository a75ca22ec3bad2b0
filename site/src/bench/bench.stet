// The workbench, which has one job on it.
import worker
import ../landmarks
import ../ledger
import ../room { Room }
import ../rules/jobs { Job }
import ./repair_bench { RepairBench }
import ./survey_bench { SurveyBench }

type Delivery = on_its_way | unknown | arrived(Job)

pub view Bench(id: Text) {
  var delivery = Delivery.on_its_way

  // Setting or solving a large board can take a moment, so a worker does it if there is one.
  task fetch {
    wanted = id
    found = (await worker.run(() => jobs.find(wanted))) else jobs.find(wanted)
    @delivery = if found is some(job) { :arrived(job) } else { :unknown }
  }

  match @delivery {
    :on_its_way => <Room>
      // While this is showing, a second press on what opened the job is ignored.
      <main id={landmarks.fetching} class="notice slow" role="status">
        "Fetching it from the back room…"
      </main>
    </Room>
    :unknown => <Room>
      <main class="notice">
        <h1>"We have no such job."</h1>
        <a class="button" href="?">"Back to the shop"</a>
      </main>
    </Room>
    :arrived(job) => <OpenJob job={job}/>
  }
}

view OpenJob(job: Job) {
  live stage = ledger.work_on(job).stage()

  if @stage == :survey { <SurveyBench job={job}/> } else { <RepairBench job={job}/> }
}
