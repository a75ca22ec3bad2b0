// The first stage of a job: marking the forced squares and flagging the rest.
import ../drawing/grid { MarkIcon }
import ../drawing/legend { Legend }
import ../ledger
import ../rules/clue { Kind }
import ../rules/jobs { Job }
import ../rules/survey { Mark }
import ./marking_pad { MarkingPad }

table Pen | label: Str | mark: Mark {
  shade   | "Shade"    | :shaded
  clear   | "Clear"    | :clear
  flag    | "Flag"     | :either
}

pub view SurveyBench(job: Job) {
  var pen = Pen.shade
  live work = ledger.work_on(job)

  fn put(square: Size, mark: Mark) { ledger.change(job, it => it.marks[square] = mark) }

  <section class="mat" aria-label="The puzzle">
    <MarkingPad
      puzzle={job.puzzle}
      marks={@work.marks}
      pen={@pen.mark}
      on.mark={put(value.square, value.mark)}
    />
    <Pens pen={edit @pen}/>
  </section>
  <section class="tools paper">
    <p>
      "Shade or clear each square that's the same in " <em>"every"</em>
      " answer. Flag the ones that can go either way."
    </p>
    <Legend kinds={Kind.all.filter(kind => job.puzzle.clues.any(it => it.place.kind == kind))}/>
  </section>
}

view Pens(edit pen: Pen) {
  <div class="pens" role="group" aria-label="Pens">
    for choice in Pen.all {
      <button aria-pressed={choice == @pen} on.click={@pen = choice}>
        <MarkIcon mark={choice.mark}/>
        {choice.label}
      </button>
    }
  </div>
}
