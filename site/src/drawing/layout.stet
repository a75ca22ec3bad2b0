// Where things are in a board's drawing. The grid's top left corner is at (0, 0).
import ../rules/clue { Place, Side }

pub const cell = 100

// The room around the grid, for the clues of rows and columns.
pub const margin = 68

pub data Point { x: Int, y: Int }

pub fn extent(side: Side) -> Int { side * cell + 2 * margin }

pub fn top_left(side: Side, square: Size) -> Point {
  Point { x: square % side * cell, y: square / side * cell }
}

// Converts a position in a drawing that's `width` pixels wide on the screen.
pub fn from_screen(side: Side, x: F64, y: F64, width: F64) -> Point {
  size = extent(side)
  scale = F64(size) / max(width, 1.0)
  Point {
    x: (x * scale).to_int_clamped(0, size) - margin,
    y: (y * scale).to_int_clamped(0, size) - margin,
  }
}

// Where a grid stood on the screen at one moment: its top left corner, and the width of a square.
pub data Footing { left: F64, top: F64, square_width: F64 }

// Works that out from one square's corner and width.
pub fn footing(side: Side, square: Size, left: F64, top: F64, square_width: F64) -> Footing {
  Footing {
    left: left - F64(square % side) * square_width,
    top: top - F64(square / side) * square_width,
    square_width,
  }
}

// Converts a position on the screen, however far from the drawing it is.
pub fn Footing.point_at(self, x: F64, y: F64) -> Point {
  Point { x: @units(x - @left), y: @units(y - @top) }
}

fn Footing.units(self, pixels: F64) -> Int {
  (pixels * F64(cell) / @square_width).floor().to_int() else panic("a pressed square has a width")
}

// A tap may slide a little, even over the edge of its square.
pub fn is_within_tap(from: Point, to: Point) -> Bool {
  max((to.x - from.x).abs(), (to.y - from.y).abs()) < cell / 10
}

pub fn square_at(side: Side, point: Point) -> Size? {
  if not (0 <= point.x < side * cell and 0 <= point.y < side * cell) { return none }
  point.y / cell * side + point.x / cell
}

// The squares that a straight stroke passes over, since a quick pointer skips some.
pub fn squares_along(side: Side, from: Point, to: Point) -> List<Size> {
  steps = max((to.x - from.x).abs(), (to.y - from.y).abs()) / cell + 1
  points = List.filled_by(steps, i => Point {
    x: from.x + (to.x - from.x) * (i + 1) / steps,
    y: from.y + (to.y - from.y) * (i + 1) / steps,
  })

  points.filter_map(point => square_at(side, point))
}

pub fn middle(side: Side, square: Size) -> Point {
  corner = top_left(side, square)
  Point { x: corner.x + cell / 2, y: corner.y + cell / 2 }
}

pub fn center_of(place: Place) -> Point {
  (x, y) = (place.column * cell + cell / 2, place.row * cell + cell / 2)
  match place.kind {
    :row => Point { x: -margin / 2 - 2, y }
    :column => Point { x, y: -margin / 2 - 2 }
    :corner => Point { x: x + cell / 2, y: y + cell / 2 }
    :cross | :block | :bishop => Point { x, y }
  }
}

// An SVG path that covers the squares.
pub fn area_path(side: Side, squares: [Size]) -> Text {
  squares
    .map(square => top_left(side, square))
    .map(at => "M{at.x} {at.y}h{cell}v{cell}h-{cell}z")
    .join("")
}

pub fn grid_path(side: Side) -> Text {
  length = side * cell
  List
    .filled_by(side - 1, i => (i + 1) * cell)
    .map(at => "M{at} 0v{length}M0 {at}h{length}")
    .join("")
}

// A length as a share of the drawing's, for laying HTML over it.
pub fn percent(side: Side, length: Int) -> F64 { F64(length) * 100.0 / F64(extent(side)) }

// An SVG path round the outside of the squares.
pub fn outline_path(side: Side, squares: [Size]) -> Text {
  var path = ""
  for square in squares {
    Point { x, y } = top_left(side, square)
    if y == 0 or not squares.has(square - side) { path.add("M{x} {y}h{cell}") }
    if not squares.has(Size(square + side)) { path.add("M{x} {y + cell}h{cell}") }
    if x == 0 or not squares.has(square - 1) { path.add("M{x} {y}v{cell}") }
    if square % side == side - 1 or not squares.has(square + 1) {
      path.add("M{x + cell} {y}v{cell}")
    }
  }

  path
}

// An SVG path with a rounded frame inside each square, so that no line is shared with a neighbor.
pub fn frames_path(side: Side, squares: [Size], radius: Int) -> Text {
  inset = 8
  (run, r) = (cell - 2 * (inset + radius), radius)
  frame = "h{run}q{r} 0 {r} {r}v{run}q0 {r}-{r} {r}h-{run}q-{r} 0-{r}-{r}v-{run}q0-{r} {r}-{r}"
  squares
    .map(square => top_left(side, square))
    .map(at => "M{at.x + inset + radius} {at.y + inset}{frame}")
    .join("")
}

// An SVG path with a point in the middle of each square, which a round pen draws as a dot.
pub fn dots_path(side: Side, squares: [Size]) -> Text {
  squares.map(square => middle(side, square)).map(at => "M{at.x} {at.y}h0").join("")
}

pub fn is_on_badge(point: Point, place: Place) -> Bool {
  center = center_of(place)
  reach = if place.kind is :row | :column { cell / 3 } else { cell / 4 }
  (point.x - center.x).abs() <= reach and (point.y - center.y).abs() <= reach
}
