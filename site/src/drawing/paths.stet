// The SVG paths of a grid, and of sets of its squares.
import ../rules/clue { Side }
import ./layout { Point, cell, middle, top_left }

// An SVG path that covers the squares.
pub fn area_path(side: Side, squares: [Size]) -> Text {
  squares
    .map(square => top_left(side, square))
    .map(at => "M{at.x} {at.y}h{cell}v{cell}h-{cell}z")
    .join("")
}

pub fn grid_path(side: Side) -> Text {
  length = side * cell
  List
    .filled_by(side - 1, i => (i + 1) * cell)
    .map(at => "M{at} 0v{length}M0 {at}h{length}")
    .join("")
}

// An SVG path round the outside of the squares.
pub fn outline_path(side: Side, squares: [Size]) -> Text {
  var path = ""
  for square in squares {
    Point { x, y } = top_left(side, square)
    if y == 0 or not squares.has(square - side) { path.add("M{x} {y}h{cell}") }
    if not squares.has(Size(square + side)) { path.add("M{x} {y + cell}h{cell}") }
    if x == 0 or not squares.has(square - 1) { path.add("M{x} {y}v{cell}") }
    if square % side == side - 1 or not squares.has(square + 1) {
      path.add("M{x + cell} {y}v{cell}")
    }
  }

  path
}

// An SVG path with a rounded frame inside each square, so that no line is shared with a neighbor.
pub fn frames_path(side: Side, squares: [Size], radius: Int) -> Text {
  inset = 8
  (run, r) = (cell - 2 * (inset + radius), radius)
  frame = "h{run}q{r} 0 {r} {r}v{run}q0 {r}-{r} {r}h-{run}q-{r} 0-{r}-{r}v-{run}q0-{r} {r}-{r}"
  squares
    .map(square => top_left(side, square))
    .map(at => "M{at.x + inset + radius} {at.y + inset}{frame}")
    .join("")
}

// An SVG path with a point in the middle of each square, which a round pen draws as a dot.
pub fn dots_path(side: Side, squares: [Size]) -> Text {
  squares.map(square => middle(side, square)).map(at => "M{at.x} {at.y}h0").join("")
}
