// Where things are in a board's drawing. The grid's top left corner is at (0, 0).
import ../rules/clue { Place, Side }

pub const cell = 100

// The room around the grid, for the clues of rows and columns.
pub const margin = 68

pub data Point { x: Int, y: Int }

pub fn extent(side: Side) -> Int { side * cell + 2 * margin }

pub fn top_left(side: Side, square: Size) -> Point {
  Point { x: square % side * cell, y: square / side * cell }
}

pub fn middle(side: Side, square: Size) -> Point {
  corner = top_left(side, square)
  Point { x: corner.x + cell / 2, y: corner.y + cell / 2 }
}

pub fn center_of(place: Place) -> Point {
  (x, y) = (place.column * cell + cell / 2, place.row * cell + cell / 2)
  match place.kind {
    :row => Point { x: -margin / 2 - 2, y }
    :column => Point { x, y: -margin / 2 - 2 }
    :corner => Point { x: x + cell / 2, y: y + cell / 2 }
    :cross | :block | :bishop => Point { x, y }
  }
}

// A length as a share of the drawing's, for laying HTML over it.
pub fn percent(side: Side, length: Int) -> F64 { F64(length) * 100.0 / F64(extent(side)) }

pub fn is_on_badge(point: Point, place: Place) -> Bool {
  center = center_of(place)
  reach = if place.kind is :row | :column { cell / 3 } else { cell / 4 }
  (point.x - center.x).abs() <= reach and (point.y - center.y).abs() <= reach
}

// The point itself if it's in the drawing, and otherwise the nearest on the drawing's edge.
pub fn nearest_in_drawing(side: Side, point: Point) -> Point {
  far_edge = side * cell + margin
  Point { x: point.x.clamp(-margin, far_edge), y: point.y.clamp(-margin, far_edge) }
}
