// Where things are in a board's drawing. The grid's top left corner is at (0, 0).
import ../rules/clue { Place, Side }

pub const cell = 100

// The room around the grid, for the clues of rows and columns.
pub const margin = 68

pub data Point { x: Int, y: Int }

pub fn extent(side: Side) -> Int { side * cell + 2 * margin }

pub fn top_left(side: Side, square: Size) -> Point {
  Point { x: square % side * cell, y: square / side * cell }
}

pub fn center_of(place: Place) -> Point {
  (x, y) = (place.column * cell + cell / 2, place.row * cell + cell / 2)
  match place.kind {
    :row => Point { x: -margin / 2 - 2, y }
    :column => Point { x, y: -margin / 2 - 2 }
    :corner => Point { x: x + cell / 2, y: y + cell / 2 }
    :cross | :block | :bishop => Point { x, y }
  }
}

// An SVG path that covers the squares.
pub fn area_path(side: Side, squares: [Size]) -> Text {
  squares
    .map(square => top_left(side, square))
    .map(at => "M{at.x} {at.y}h{cell}v{cell}h-{cell}z")
    .join("")
}

pub fn grid_path(side: Side) -> Text {
  length = side * cell
  List
    .filled_by(side - 1, i => (i + 1) * cell)
    .map(at => "M{at} 0v{length}M0 {at}h{length}")
    .join("")
}
