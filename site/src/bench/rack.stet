// Every answer, side by side. Picking some leaves only those on the light table.
import ../drawing/sheets { Thumbnail }
import ../rules/board { Board }
import ../rules/clue { Place }
import ../wording { letter }

pub view Rack(puzzle: Board, place: Place?, edit picked: List<Size>) {
  fn toggle(answer: Size) {
    if @picked.has(answer) {
      @picked.retain(other => other != answer)
    } else {
      @picked.push(answer)
    }
  }

  <div class="rack" role="group" aria-label="The answers">
    for answer in 0..puzzle.answers.size {
      <button
        class="plain"
        data-sheet={letter(answer)}
        aria-pressed={@picked.has(answer)}
        on.click={toggle(answer)}
      >
        <Thumbnail puzzle={puzzle} answer={answer} place={place}/>
        <span class="caption">{letter(answer)}</span>
      </button>
    }
  </div>
}
