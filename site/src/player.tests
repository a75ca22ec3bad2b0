// What the page tests do again and again.
import json
import test_tabs { BrowserTab, css, open_tab, wait }
import ./ledger { Ledger }
import ./rules/work { Work }

pub fn open_job(id: Str) -> BrowserTab {
  tab = open_tab("/?job={id}")
  wait(1s)
  tab
}

// Saves work as another tab would. A tab that's frozen, or in the back/forward cache, doesn't hear.
pub fn save_elsewhere(tab: BrowserTab, id: Str, done: Work, is_heard: Bool = true) {
  var saved = saved_ledger(tab)
  saved.jobs[id] = done
  tab.store(:local, "repair-shop", json.encode(saved), is_heard: is_heard)
}

pub fn saved_ledger(tab: BrowserTab) -> Ledger {
  json.decode<Ledger>(tab.stored(:local, "repair-shop") else return Ledger {})
}

pub fn square(number: Int) -> Text { css("#square-{number}") }

// Reads the drawn tiles, as "#" for shaded, "." for clear, "?" for a flag and "_" for unmarked.
pub fn drawn_marks(tab: BrowserTab, within: Str = ".pad", side: Int = 4) -> Text {
  var text = ""
  for number in 0..side * side {
    if number > 0 and number % side == 0 { text.add(" ") }
    mark = tab.attribute(css("{within} .marks > :nth-child({number + 1}) .tile"), "data-mark")
    text.add(symbol_of(mark else panic("a tile has no mark")))
  }

  text
}

// Reads the drawn pencil in the same way. The supposition is "S" if it's shaded and "C" if it's
// clear.
pub fn drawn_pencil(tab: BrowserTab, side: Int = 4) -> Text {
  var text = ""
  for number in 0..side * side {
    if number > 0 and number % side == 0 { text.add(" ") }
    here = ".pad .tracing > [transform='translate({number % side * 100 + 50} {number / side * 100 + 50})']"
    if tab.count(css(here)) == 0 {
      text.add("_")
    } else {
      color = tab.attribute(css("{here} .sketch"), "data-pencil") else panic("it has no color")
      stands_out = tab.count(css("{here} .emphasis")) == 1
      text.add(if stands_out { color[..1].upper_ascii() } else { symbol_of(color) })
    }
  }

  text
}

// Presses a key in each of these squares, which are given by row and column.
pub fn press_at(tab: BrowserTab, key: Str, squares: [(Int, Int)], side: Int = 4) {
  for number in numbered(side, squares) { tab.press_in(square(number), key) }
}

// Goes on with Tab until the control has the focus, and presses it.
pub fn reach_and_press(tab: BrowserTab, control: Str, key: Str = "enter") {
  for _ in 0..20 {
    if not tab.is_focused(control) { tab.press("tab") }
  }

  expect tab.is_focused(control)
  tab.press(key)
}

// The names of the clues that are "met" or "broken".
pub fn clues_that_are(tab: BrowserTab, standing: Str) -> List<Text> {
  all = tab.count(css(".pad .printed"))
  List
    .filled_by(all, i => css(".pad .drawing > :nth-last-child({all - i})"))
    .filter(printed => tab.attribute(printed, "data-standing") == standing)
    .map(printed => tab.name_of(printed))
}

pub fn reload(tab: BrowserTab) {
  tab.reload()
  wait(1s)
}

table symbol_of(mark: Str) -> Str {
  "shaded" => "#"
  "clear"  => "."
  "either" => "?"
  else     => "_"
}

// The squares that a drawn area covers, read back from its path.
pub fn drawn_area(tab: BrowserTab, selector: Str, side: Int = 4) -> List<Int> {
  path = tab.attribute(css(selector), "d") else panic("that isn't a path")
  path.split('M').list().filter_map(part => {
    (x, y) = part.cut('h').0.cut(' ')
    (try (try y).to_int()) / 100 * side + (try x.to_int()) / 100
  })
}

// Types marks in from the first square, in the notation of `drawn_marks`.
pub fn enter_marks(tab: BrowserTab, marks: Str) {
  for number, symbol in marks.replace(" ", "").bytes {
    tab.press_in(square(number), match symbol {
      '#' => "s"
      '.' => "c"
      '?' => "f"
      else => "delete"
    })
  }
}

// The marks that pass the check, on each order that the tests take past its survey.
pub table right_marks_on(order: Str) -> Str {
  "1"  => "###. .... ##.. ??.?"
  "2"  => ".#?# .#?. #### .###"
  "3"  => "?#?? .#?? ...# .#.#"
  "6"  => "?##. ?.## #?.? .?.?"
  "11" => "..#.# ....# ?#..# ?##.? ###??"
  "13" => "?.#..? ?#..?? ...#.. #####? ..###. ##.##?"
  "16" => ".###?? ??.#?. ##?### #??... ?##... ?..#.."
  "18" => "?..?.# #?.?.? ?...?? ####.# ?##.?? #?#?.?"
  else => panic("order {order}'s marks aren't written out")
}

pub fn pass_survey(tab: BrowserTab, order: Str) {
  enter_marks(tab, right_marks_on(order))
  tab.click("Check my marks")
}

pub fn open_repair(order: Str) -> BrowserTab {
  tab = open_job(order)
  pass_survey(tab, order)
  tab
}

// Follows two hints on a fresh order 18, and asks for the third. That one supposes that (1,2) is
// shaded, fills in the Bishop and the Block, and breaks column 5.
pub fn reach_third_hint(tab: BrowserTab) {
  for step in ["Hint", "Mark it for me", "Hint", "Mark it for me", "Hint"] { tab.click(step) }
}

pub fn open_third_hint() -> BrowserTab {
  tab = open_job("18")
  reach_third_hint(tab)
  tab
}

pub fn transparencies_on_table(tab: BrowserTab) -> Text {
  tab.texts(css(".lettering:not(.lifted) .tab")).join("")
}

// Most tests of the repair use order 6. Trying all 65,536 shadings, outside this project, gave:
//
//     A .##.    B .##.    C ###.    D ###.
//       #.##      #.##      ..##      ..##
//       #..#      ##..      #..#      ##..
//       .#..      ...#      .#..      ...#
//
// Its only repairs are on the corner in rows 2–3 and columns 1–2, which counts 2, 3, 1 and 2.
pub fn try_corner(tab: BrowserTab, count: Int) {
  for step in ["Corner", "Place at rows 2–3, columns 1–2", "Number {count}", "Test the repair"] {
    tab.click(step)
  }
}

// The middle of each straight line in a path that has only M, h, v and q.
fn middles_of_lines(path: Str) -> List<(Int, Int)> {
  var spaced: Text = path.replace("-", " -")
  for command in ["M", "h", "v", "q"] { spaced = spaced.replace(command, ";{command} ") }

  var x = 0, y = 0, middles = List<(Int, Int)>()
  for part in spaced.split(';').list()[1..] {
    numbers = part[1..].words().list().map(word => word.to_int() else panic("can't read {part}"))
    (right, down) = match (part[0], numbers[..]) {
      ('M', [to_x, to_y]) => (to_x - x, to_y - y)
      ('h', [length]) => (length, 0)
      ('v', [length]) => (0, length)
      ('q', [_, _, end_x, end_y]) => (end_x, end_y)
      else => panic("can't read {part}")
    }

    if part[0] is 'h' | 'v' { middles.push((x + right / 2, y + down / 2)) }
    (x, y) = (x + right, y + down)
  }

  middles
}

// The squares that have `at_least` of a clue's lines in them or along their sides. A line between
// two squares is seen as part of both.
pub fn lined_squares(tab: BrowserTab, within: Str, side: Int, at_least: Int = 1) -> List<Int> {
  middles = middles_of_lines(tab.attribute(css("{within} .edge"), "d") else panic("no path"))
  List.filled_by(side * side, number => Int(number)).filter(number => {
    (left, top) = (number % side * 100, number / side * 100)
    middles.count(((x, y)) => left <= x <= left + 100 and top <= y <= top + 100) >= at_least
  })
}

// Numbers squares that are given by row and column, counting from 1 as a player does.
pub fn numbered(side: Int, squares: [(Int, Int)]) -> List<Int> {
  squares.map(((row, column)) => (row - 1) * side + column - 1)
}
