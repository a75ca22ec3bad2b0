// The parts of a board's drawing. Each screen layers the ones that it needs inside a `Drawing`.
import ../rules/clue { Clue, Place, Side }
import ../rules/survey { Mark, Standing }
import ../wording
import ./badge { Badge, BadgeIcon }
import ./layout { cell, margin }
import ./paths

pub view Drawing(side: Side, children: view(), ...svg) {
  size = layout.extent(side)
  <svg class="drawing" viewBox="{-margin} {-margin} {size} {size}" ...>children()</svg>
}

pub view Lines(side: Side) {
  <path class="lines" d={paths.grid_path(side)}/>
  <rect class="frame" width={side * cell} height={side * cell}/>
}

pub type Highlight = blue | violet

// Outlines the squares that a clue counts, in the survey.
pub view Region(side: Side, place: Place, color: Highlight) {
  squares = place.squares(side)

  // A line round the outside of a Bishop's squares would also fence in those between them.
  outline = if place.kind == :bishop {
    paths.frames_path(side, squares, radius: 4)
  } else {
    paths.outline_path(side, squares)
  }

  <g class="region" data-color={color.name}>
    <path class="wash" d={paths.area_path(side, squares)}/>
    <Edge path={outline}/>
  </g>
}

// Frames each square that the player's clue counts. A wash would pass for one more transparency.
// The frames are round enough to leave room for a Corner between them.
pub view Frames(side: Side, place: Place) {
  <g class="frames"><Edge path={paths.frames_path(side, place.squares(side), radius: 28)}/></g>
}

// The same for a thumbnail, where frames would run together and hide the shading.
pub view Dots(side: Side, place: Place) {
  <g class="dots"><Edge path={paths.dots_path(side, place.squares(side))}/></g>
}

// The halo lets a line show on any square.
view Edge(path: Str) {
  <path class="halo" d={path}/>
  <path class="edge" d={path}/>
}

pub view PrintedClue(printed: Clue, standing: Standing = :open, color: Highlight? = none) {
  at = layout.center_of(printed.place)

  <g
    class="printed"
    data-standing={standing.name}
    data-color={color?.name}
    role="img"
    aria-label={wording.clue_name(printed)}
    transform="translate({at.x} {at.y})"
  >
    <Badge kind={printed.place.kind} count={printed.count}/>
  </g>
}

pub view Marks(side: Side, marks: [Mark], clues: [Clue]) {
  <g class="marks">
    for square, mark in marks key square {
      at = layout.middle(side, square)
      is_under_clue = clues.any(printed => layout.center_of(printed.place) == at)
      <g transform="translate({at.x} {at.y})"><Tile mark={mark} is_under_clue={is_under_clue}/></g>
    }
  </g>
}

// A marked square, around (0, 0). Its symbol moves up if a clue would hide it.
view Tile(mark: Mark, is_under_clue: Bool = false) {
  <rect class="tile" data-mark={mark.name} x="-50" y="-50" width={cell} height={cell}/>
  <g transform={if is_under_clue { "translate(0 -38) scale(0.45)" }}>
    if mark == :clear { <circle class="dot" r="7"/> }
    if mark == :either { <path class="flag" d="M-9 19V-19L17-8-9 3"/> }
  </g>
}

pub view MarkIcon(mark: Mark) {
  <svg class="mark-icon" viewBox="-36 -36 72 72" aria-hidden="true"><Tile mark={mark}/></svg>
}

// A clue as a word in a sentence.
pub view ClueIcon(printed: Clue, color: Highlight, standing: Standing) {
  <span
    class="printed word"
    role="img"
    aria-label={wording.clue_name(printed)}
    data-color={color.name}
    data-standing={standing.name}
  >
    <BadgeIcon kind={printed.place.kind} count={printed.count}/>
  </span>
}

pub view Rings(side: Side, squares: [Size]) {
  for square in squares {
    at = layout.middle(side, square)
    <circle class="ring" cx={at.x} cy={at.y} r="39"/>
  }
}

// Says that these squares go both ways. It's along the bottom, where no clue or flag stands.
pub view Signs(side: Side, squares: [Size]) {
  for square in squares {
    at = layout.middle(side, square)
    <g class="both-ways" transform="translate({at.x} {at.y + 38})"><Sign/></g>
  }
}

// A two-headed arrow, around (0, 0).
view Sign() {
  <rect class="sign-plate" x="-22" y="-10" width="44" height="20" rx="10"/>
  <path class="sign-arrow" d="M-18 0l11-7v5H7v-5L18 0 7 7V2H-7v5z"/>
}

pub view SignIcon() {
  <svg class="sign-icon" viewBox="-24 -12 48 24" aria-hidden="true"><Sign/></svg>
}
