// How the page names squares and clues. People count rows and columns from 1.
import ./rules/clue { Clue, Place, Side }
import ./rules/survey { Mark }
import ./rules/tracing { Paper }

pub fn square_name(side: Side, square: Size) -> Text {
  "row {square / side + 1}, column {square % side + 1}"
}

// What's on a square, for a screen reader.
pub fn square_state(square: Size, mark: Mark, paper: Paper?) -> Text {
  color = paper?.color_at(square) else :blank
  if color == :blank { return mark.meaning }
  under = if mark == :either { "flagged, " } else { "" }
  role = if paper?.supposition()?.square == square { ", your supposition" } else { "" }
  "{under}pencilled {color.meaning}{role}"
}

pub fn place_name(place: Place) -> Text {
  (row, column) = (place.row + 1, place.column + 1)
  match place.kind {
    :row => "row {row}"
    :column => "column {column}"
    :corner => "rows {row}–{row + 1}, columns {column}–{column + 1}"
    :cross | :block | :bishop => "row {row}, column {column}"
  }
}

pub fn clue_name(printed: Clue) -> Text {
  "{printed.place.kind.name} clue {printed.count} at {place_name(printed.place)}"
}

pub fn letter(answer: Size) -> Text { "ABCDEFGH"[answer..answer + 1] }

fn square_names(side: Side, squares: [Size]) -> Text {
  if squares.is_empty() { "none" } else { squares.map(it => square_name(side, it)).join("; ") }
}

// `own` has the flagged squares that the answer shades.
pub fn answer_name(side: Side, answer: Size, own: [Size]) -> Text {
  "Of the flagged squares, answer {letter(answer)} shades {square_names(side, own)}"
}

// The page calls a kept answer a sheet, and counts them from 1. The code goes by positions, from 0.
pub fn kept_number(position: Size) -> Int { position + 1 }

pub fn kept_name(side: Side, position: Size, shaded: [Size]) -> Text {
  "Sheet {kept_number(position)} shades {square_names(side, shaded)}"
}

pub fn kept_is_on_paper(position: Size) -> Text { "Sheet {kept_number(position)} is on the paper." }

// Names the first three squares, and counts the rest.
pub fn few_square_names(side: Side, squares: [Size]) -> Text {
  if squares.size <= 3 { return square_names(side, squares) }
  "{square_names(side, squares[..3])}; and {(squares.size - 3).with_noun("more square", "more squares")}"
}

// Gives "1, 2 or 4".
pub fn one_of(numbers: [Int]) -> Text {
  var words = numbers.map(number => "{number}")
  last = words.pop() else return ""
  if words.is_empty() { last } else { "{words.join(", ")} or {last}" }
}
