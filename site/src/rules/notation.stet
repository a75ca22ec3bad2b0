// Writes a board as one line of text, such as "3 / r10=1 o22=2 / r +".
//
// The parts are the grid's side, its clues and its tray. A clue is its kind's symbol, its row, its
// column and its number. Rows and columns count from 0.
import ./board { Board }
import ./clue { Clue, Kind, Line, Place, Side }

pub type Misprint { text: Text }

table symbol(kind: Kind) -> Str {
  :row    => "r"
  :column => "c"
  :corner => "o"
  :cross  => "+"
  :block  => "#"
  :bishop => "x"
}

pub fn write_clue(printed: Clue) -> Text {
  place = printed.place
  "{symbol(place.kind)}{place.row}{place.column}={printed.count}"
}

pub fn write_board(puzzle: Board) -> Text {
  clues = puzzle.clues.map(write_clue).join(" ")
  tray = puzzle.tray.map(kind => "{symbol(kind)}").join(" ")
  "{puzzle.side} / {clues} / {tray}"
}

fn read_kind(word: Str) -> Kind? { Kind.all.first_where(kind => word.starts_with(symbol(kind))) }

pub fn read_clue(word: Str) -> Clue? {
  [_, row, column, '=', count] = word.bytes else return none
  place = Place {
    kind: try read_kind(word),
    row: try Line.of(try row.to_digit(10)),
    column: try Line.of(try column.to_digit(10)),
  }

  Clue { place, count: try count.to_digit(10) }
}

pub fn read_board(text: Str) -> Board {
  [size, clues, tray] = text.split('/').list() else fail Misprint { text }
  number = size.trim().to_int() else fail Misprint { text: size }
  Board(
    Side.of(number) else fail Misprint { text: size },
    clues.words().list().map(word => read_clue(word) else fail Misprint { text: word }),
    tray.words().list().map(word => read_kind(word) else fail Misprint { text: word }),
  )
}
