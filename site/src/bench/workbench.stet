// The layout that both stages of a job share. Its children are a `Mat` and the `.tools`.
import ../room { Room }
import ../rules/jobs { Job }

pub view Workbench(job: Job, children: view(), on.key: KeyEvent) {
  <Room on.key={on.key(value)}>
    <title>"{job.title} · The Puzzle Repair Shop"</title>
    <main class="bench">
      <header class="docket paper">
        <p class="eyebrow">"{job.grade.title} work" <a href="?">"All jobs"</a></p>
        <h1>{job.title}</h1>
        <p class="note">"“{job.note}”"</p>
      </header>
      children()
    </main>
  </Room>
}
