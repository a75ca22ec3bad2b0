// The tracing paper, and the pencil that's on it.
import ../rules/clue { Clue, Side }
import ../rules/tracing { Paper }
import ./layout { cell }

const hatching = "M-36-20l16-16M-36-4l32-32M-36 12l48-48M-36 28l64-64M-28 36l64-64M-12 36l48-48M4 36l32-32M20 36l16-16"

// It's a little askew and taped down, so that it looks laid on.
pub view TracingPaper(side: Side, paper: Paper, clues: [Clue]) {
  length = side * cell

  <g class="tracing" aria-hidden="true">
    <path
      class="vellum"
      d="M-22-16L{length + 18}-22 {length + 24} {length + 18}-16 {length + 24}z"
    />
    <path class="tape" d="M-42 2L0-40M{length + 2}-44l42 42"/>
    for turn, drawn in paper.pencil key drawn.square {
      at = layout.middle(side, drawn.square)
      <g transform="translate({at.x} {at.y})">
        if turn == 0 {
          <rect class="emphasis" x="-44" y="-44" width="88" height="88" rx="6"/>
        }
        <Sketch
          is_shaded={drawn.is_shaded}
          is_under_clue={clues.any(printed => layout.center_of(printed.place) == at)}
        />
      </g>
    }
  </g>
}

// A pencilled square, around (0, 0). It's a box that's drawn by hand, where a mark fills its
// square.
view Sketch(is_shaded: Bool, is_under_clue: Bool = false) {
  <g class="sketch" data-pencil={if is_shaded { "shaded" } else { "clear" }}>
    <path class="box" d="M-38-36L37-38 38 37-37 38-36-39"/>
    if is_shaded {
      <path d={hatching}/>
    } else if not is_under_clue {
      <path d="M-12-11L12 12M11-13L-11 12"/>
    }
  </g>
}

pub view PencilIcon(is_shaded: Bool) {
  <svg class="pencil-icon" viewBox="-44 -44 88 88" aria-hidden="true">
    <Sketch is_shaded={is_shaded}/>
  </svg>
}
