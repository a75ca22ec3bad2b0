// Counting clues: where they can stand, and which squares they count.
//
// A grid's squares are numbered from 0, in reading order.

pub type Side = Int where 2 <= it <= 6
pub type Line = Int where 0 <= it < 6

// Whether each square is shaded.
pub type Shading = List<Bool>

pub table Kind | title: Str | reach: Str {
  row          | "Row"      | "its whole row"
  column       | "Column"   | "its whole column"
  corner       | "Corner"   | "the four squares that it touches"
  cross        | "Cross"    | "its own square and the four beside it"
  block        | "Block"    | "its own square and the eight around it"
  bishop       | "Bishop"   | "its own square and both diagonals"
}

// A clue without its number. A row's clue is in column 0, a column's is in row 0, and a corner is
// named by the square above it on the left.
pub data Place { kind: Kind, row: Line, column: Line }

// Says that exactly `count` of the squares that `place` covers are shaded.
pub data Clue { place: Place, count: Size }

pub fn Place.fits(self, side: Side) -> Bool {
  // No clue stands off the grid, and a corner has all four of its squares.
  claim if result { @row < side and @column < side }
  claim if result and @kind == :corner { @row + 1 < side and @column + 1 < side }

  // Each row and column has one place, and the other kinds may stand wherever they're on the grid.
  claim if @row < side and @column < side {
    result == match @kind {
      :row => @column == 0
      :column => @row == 0
      :corner => @row + 1 < side and @column + 1 < side
      else => true
    }
  }

  match @kind {
    :row => @row < side and @column == 0
    :column => @row == 0 and @column < side
    :corner => @row < side - 1 and @column < side - 1
    :cross | :block | :bishop => @row < side and @column < side
  }
}

pub fn Kind.stands_on_square(self) -> Bool { self is :cross | :block | :bishop }

// Whether the two would be printed on top of each other.
pub fn Place.shares_spot(self, other: Place) -> Bool {
  is_alike = @kind == other.kind or (@kind.stands_on_square() and other.kind.stands_on_square())
  is_alike and @row == other.row and @column == other.column
}

pub fn Place.covers(self, side: Side, square: Size) -> Bool {
  down = square / side - @row
  across = square % side - @column
  match @kind {
    :row => down == 0
    :column => across == 0
    :corner => 0 <= down <= 1 and 0 <= across <= 1
    :cross => down.abs() + across.abs() <= 1
    :block => down.abs() <= 1 and across.abs() <= 1
    :bishop => down.abs() == across.abs()
  }
}

pub fn all_squares(side: Side) -> List<Size> { List.filled_by(side * side, square => square) }

// Which squares a clue counts, as the page tells the player. This doesn't share `covers`' sums.
pub spec fn counts(place: Place, row: Int, column: Int) -> Bool {
  is_near_row = place.row - 1 <= row <= place.row + 1
  is_near_column = place.column - 1 <= column <= place.column + 1
  match place.kind {
    :row => row == place.row
    :column => column == place.column
    :corner => (row == place.row or row == place.row + 1)
      and (column == place.column or column == place.column + 1)
    :cross => (row == place.row and is_near_column) or (column == place.column and is_near_row)
    :block => is_near_row and is_near_column
    :bishop => row + column == place.row + place.column or row - column == place.row - place.column
  }
}

pub fn Place.squares(self, side: Side) -> List<Size> {
  claim result.all_distinct(it => it)
  claim every square: Size {
    result.has(square) == (square < side * side and counts(self, square / side, square % side))
  }

  all_squares(side).filter(square => @covers(side, square))
}

// How many of `squares` are shaded. Any that are past the end of the shading aren't.
pub fn count_shaded(squares: [Size], shading: [Bool]) -> Int {
  squares.count(square => square < shading.size and shading[square])
}

// The number that a clue here needs, to be true of this shading.
pub fn Place.tally(self, side: Side, shading: [Bool]) -> Int {
  count_shaded(@squares(side), shading)
}

pub fn Clue.holds(self, side: Side, shading: [Bool]) -> Bool {
  @place.tally(side, shading) == @count
}

// Every claim about answers rests on `holds`, so this pins it to what the page tells the player.
pub proof fn holds_when_exact(printed: Clue, side: Side, shading: [Bool]) {
  spec shaded = range_list(0, side * side).count(square => {
    counts(printed.place, square / side, square % side) and shading.get(square) == true
  })

  claim printed.holds(side, shading) == (shaded == printed.count)
}

// Everywhere that a clue of this kind can stand, in reading order.
pub fn places(kind: Kind, side: Side) -> List<Place> {
  claim every place: Place {
    result.has(place) == (place.kind == kind and place.fits(side))
  }

  var found = List<Place>()
  for row in 0..side {
    for column in 0..side {
      invariant every place: Place {
        found.has(place)
          == (place.kind == kind and place.fits(side) and (place.row, place.column) < (row, column))
      }

      here = Place { kind, row, column }
      if here.fits(side) { found.push(here) }
    }
  }

  found
}

pub spec fn has_no_repeats(clues: [Clue]) -> Bool { clues.all_distinct(it => it) }

// Keeps the first copy of each clue.
pub fn without_repeats(clues: [Clue]) -> List<Clue> {
  claim has_no_repeats(result)
  claim every wanted: Clue { result.has(wanted) == clues.has(wanted) }
  claim if has_no_repeats(clues) { result == clues }

  var firsts = List<Clue>()
  for next in clues {
    if not firsts.has(next) { firsts.push(next) }
  }

  firsts
}
