// How the light table finds room in one square for the answers' letters and two clues.
//
// The letters keep to an arc along the top and another along the bottom. That leaves a band across
// the middle and the corners, which are where clues stand.
import ../rules/clue { Kind, Place, Side }
import ./layout { Point }

// A letter's disc, with its rim.
pub const letter_radius = 11

// Each letter has its own position in a square, counted from the middle and in reading order.
const letter_offsets = [
  (-32, -28), (-11, -38), (11, -38), (32, -28), (-32, 28), (-11, 38), (11, 38), (32, 28),
]

pub fn letter_at(side: Side, square: Size, answer: Size, answers: Size) -> Point {
  require answer < answers <= 8

  // A letter is wholly inside its square.
  spec corner = layout.top_left(side, square)
  claim letter_radius <= result.x - corner.x <= layout.cell - letter_radius
  claim letter_radius <= result.y - corner.y <= layout.cell - letter_radius

  (right, down) = letter_offsets[answer * 8 / answers]
  middle = layout.middle(side, square)
  Point { x: middle.x + right, y: middle.y + down }
}

// How far a badge is moved from its spot, and how much of its full size it has.
pub data Seat { right: Int = 0, down: Int = 0, percent: Int }

// The printed clues have done their work, so the player's is the larger wherever there's room. Two
// that share a spot stand side by side.
pub table seat(kind: Kind, is_extra: Bool, is_shared: Bool) -> Seat {
  _               | false | false => Seat { percent: 68 }
  :row or :column | true  | false => Seat { percent: 100 }
  _               | true  | false => Seat { percent: 74 }
  :row            | true  | true  => Seat { down: -23, percent: 78 }
  :row            | false | true  => Seat { down: 23, percent: 68 }
  :column         | true  | true  => Seat { right: -23, percent: 78 }
  :column         | false | true  => Seat { right: 23, percent: 68 }
  :corner         | true  | true  => Seat { right: -12, percent: 50 }
  :corner         | false | true  => Seat { right: 12, percent: 50 }
  _               | true  | true  => Seat { right: -17, percent: 55 }
  _               | false | true  => Seat { right: 17, percent: 55 }
}

// At full size and with its edge, a Corner's badge fits in a circle, and the others in a square.
spec fn half_size(kind: Kind) -> Int {
  if kind == :corner { 23 } else { 30 }
}

// Whether a letter whose middle is `at` keeps off a badge. Lengths are in hundredths.
spec fn keeps_off(at: Point, place: Place, taken: Seat) -> Bool {
  spot = layout.center_of(place)
  across = (at.x - spot.x - taken.right).abs() * 100
  down = (at.y - spot.y - taken.down).abs() * 100
  half = half_size(place.kind) * taken.percent
  if place.kind == :corner {
    is_at_least(across, down, half + letter_radius * 100)
  } else {
    is_at_least(max(across - half, 0), max(down - half, 0), letter_radius * 100)
  }
}

spec fn is_at_least(across: Int, down: Int, distance: Int) -> Bool {
  across >= distance or down >= distance or across * across + down * down >= distance * distance
}

// The letters are drawn last, so this is what keeps them from hiding a clue.
pub proof fn letters_keep_off_clues(
  side: Side,
  square: Size,
  answer: Size,
  answers: Size,
  place: Place,
  is_extra: Bool,
  is_shared: Bool,
) {
  require answer < answers <= 8
  claim keeps_off(
    letter_at(side, square, answer, answers),
    place,
    seat(place.kind, is_extra, is_shared),
  )
}

pub proof fn letters_keep_apart(
  side: Side,
  square: Size,
  first: Size,
  second: Size,
  answers: Size,
) {
  require first < second < answers <= 8

  spec one = letter_at(side, square, first, answers)
  spec other = letter_at(side, square, second, answers)
  claim is_at_least((one.x - other.x).abs(), (one.y - other.y).abs(), 2 * letter_radius)
}

// Two clues on one spot don't overlap, and the player's is never the smaller.
claim every kind: Kind {
  (extra, printed) = (seat(kind, true, true), seat(kind, false, true))
  gap = max((extra.right - printed.right).abs(), (extra.down - printed.down).abs())
  gap * 100 >= half_size(kind) * (extra.percent + printed.percent)
    and extra.percent >= printed.percent
}
