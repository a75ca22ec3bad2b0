// What the page tests do again and again.
import test_tabs { BrowserTab, css, open_tab, wait }

pub fn open_job(id: Str) -> BrowserTab {
  tab = open_tab("/?job={id}")
  wait(1s)
  tab
}

pub fn square(number: Int) -> Text { css("#square-{number}") }

// Reads the drawn tiles, as "#" for shaded, "." for clear, "?" for a flag and "_" for unmarked.
pub fn drawn_marks(tab: BrowserTab, within: Str = ".pad", side: Int = 4) -> Text {
  var text = ""
  for number in 0..side * side {
    if number > 0 and number % side == 0 { text.add(" ") }
    mark = tab.attribute(css("{within} .marks > :nth-child({number + 1}) .tile"), "data-mark")
    text.add(symbol_of(mark else panic("a tile has no mark")))
  }

  text
}

table symbol_of(mark: Str) -> Str {
  "shaded" => "#"
  "clear"  => "."
  "either" => "?"
  else     => "_"
}

// The squares that a drawn area covers, read back from its path.
pub fn drawn_area(tab: BrowserTab, selector: Str, side: Int = 4) -> List<Int> {
  path = tab.attribute(css(selector), "d") else panic("that isn't a path")
  path.split('M').list().filter_map(part => {
    (x, y) = part.cut('h').0.cut(' ')
    (try (try y).to_int()) / 100 * side + (try x.to_int()) / 100
  })
}
