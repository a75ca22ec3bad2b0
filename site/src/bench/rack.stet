// Every answer, side by side. Picking some leaves only those on the light table.
import ../drawing/transparencies { Thumbnail }
import ../rules/board { Board }
import ../rules/clue { Clue, Place, Shading }
import ../wording { letter }

// Once a clue has been `tested`, each answer shows its own count of that clue's squares.
// `kept` has those that the player found on tracing paper.
pub view Rack(
  puzzle: Board,
  kept: [Shading],
  place: Place?,
  tested: Clue?,
  edit picked: List<Size>,
) {
  fn toggle(answer: Size) {
    if @picked.has(answer) {
      @picked.retain(other => other != answer)
    } else {
      @picked.push(answer)
    }
  }

  <div class="rack" role="group" aria-label="The answers">
    for answer, shading in puzzle.answers key answer {
      <button
        class="plain"
        class.ruled-out={tested?.holds(puzzle.side, shading) == false}
        data-answer={letter(answer)}
        aria-pressed={@picked.has(answer)}
        on.click={toggle(answer)}
      >
        <Thumbnail puzzle={puzzle} answer={answer} place={tested?.place else place}/>
        <span class="caption">
          {letter(answer)}
          if tested is some(extra) { " has {extra.place.tally(puzzle.side, shading)}" }
        </span>
        if kept.has(shading) { <span class="kept-tag">"Kept"</span> }
      </button>
    }
  </div>
}
