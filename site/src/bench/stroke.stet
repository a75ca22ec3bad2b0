// A press on a square, and the drag that may follow it.
import ../drawing/layout { Point, cell }
import ../rules/clue { Side }
import ../rules/survey { Mark }
import ./footing { Footing }

// It puts `mark` only in place of what it `replaces`, so it can pass over finished work. It goes by
// where the grid stood at the press, since the page may jump when a note closes.
pub type Stroke {
  pub readonly replaces: Mark,
  pub readonly mark: Mark,
  side: Side,
  pointer: Int,
  footing: Footing,
  first: Point,
  last: Point,
}

// `press` is the event that the square heard.
pub fn Stroke.new(
  side: Side,
  square: Size,
  press: PointerEvent,
  replaces: Mark,
  mark: Mark,
) -> Stroke {
  footing = Footing.of_square(side, square, press)
  first = footing.point_of(press)
  Stroke { replaces, mark, side, pointer: press.id, footing, first, last: first }
}

// Follows the pointer, and returns the squares that it has passed over since its last move.
pub fn Stroke.follow(edit self, move: PointerEvent) -> List<Size> {
  if move.id != @pointer { return [] }
  point = @footing.point_of(move)
  if @last == @first and is_within_tap(@first, point) { return [] }
  squares_along(@side, replace(edit @last, point), point)
}

// A tap may slide a little, even over the edge of its square.
fn is_within_tap(from: Point, to: Point) -> Bool {
  max((to.x - from.x).abs(), (to.y - from.y).abs()) < cell / 10
}

fn square_at(side: Side, point: Point) -> Size? {
  if not (0 <= point.x < side * cell and 0 <= point.y < side * cell) { return none }
  point.y / cell * side + point.x / cell
}

// The squares that a straight stroke passes over, since a quick pointer skips some.
fn squares_along(side: Side, from: Point, to: Point) -> List<Size> {
  steps = max((to.x - from.x).abs(), (to.y - from.y).abs()) / cell + 1
  points = List.filled_by(steps, i => Point {
    x: from.x + (to.x - from.x) * (i + 1) / steps,
    y: from.y + (to.y - from.y) * (i + 1) / steps,
  })

  points.filter_map(point => square_at(side, point))
}
