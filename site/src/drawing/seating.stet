// How the light table finds room in one square for the sheets' letters and two clues.
//
// The letters keep to an arc along the top and another along the bottom. That leaves a band across
// the middle and the corners, which are where clues stand.
import ../rules/clue { Kind }
import ./layout { Point }

// A letter's disc, with its rim.
pub const letter_radius = 11

// Each sheet has its own position in a square, counted from the middle and in reading order.
const letter_offsets = [
  (-32, -28), (-11, -38), (11, -38), (32, -28), (-32, 28), (-11, 38), (11, 38), (32, 28),
]

pub fn letter_offset(answer: Size, answers: Size) -> Point {
  require answer < answers <= 8

  (x, y) = letter_offsets[answer * 8 / answers]
  Point { x, y }
}

// How far a badge is moved from its spot, and how much of its full size it has.
pub data Seat { right: Int = 0, down: Int = 0, percent: Int }

// The printed clues have done their work, so the player's is the larger wherever there's room. Two
// that share a spot stand side by side.
pub table seat(kind: Kind, is_extra: Bool, is_shared: Bool) -> Seat {
  _               | false | false => Seat { percent: 68 }
  :row or :column | true  | false => Seat { percent: 100 }
  _               | true  | false => Seat { percent: 74 }
  :row            | true  | true  => Seat { down: -23, percent: 78 }
  :row            | false | true  => Seat { down: 23, percent: 68 }
  :column         | true  | true  => Seat { right: -23, percent: 78 }
  :column         | false | true  => Seat { right: 23, percent: 68 }
  :corner         | true  | true  => Seat { right: -12, percent: 50 }
  :corner         | false | true  => Seat { right: 12, percent: 50 }
  _               | true  | true  => Seat { right: -17, percent: 55 }
  _               | false | true  => Seat { right: 17, percent: 55 }
}
