// The parts of a board's drawing. Each screen layers the ones that it needs inside a `Drawing`.
import ../rules/clue { Clue, Side }
import ../wording
import ./badge { Badge }
import ./layout { cell, margin }

pub view Drawing(side: Side, children: view(), ...svg) {
  size = layout.extent(side)
  <svg class="drawing" viewBox="{-margin} {-margin} {size} {size}" ...>children()</svg>
}

pub view Lines(side: Side) {
  <path class="lines" d={layout.grid_path(side)}/>
  <rect class="frame" width={side * cell} height={side * cell}/>
}

pub view PrintedClue(printed: Clue) {
  at = layout.center_of(printed.place)

  <g
    class="printed"
    role="img"
    aria-label={wording.clue_name(printed)}
    transform="translate({at.x} {at.y})"
  >
    <Badge kind={printed.place.kind} count={printed.count}/>
  </g>
}
