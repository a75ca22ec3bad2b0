import test_tabs { css }
import ../player { lined_squares, numbered, open_repair, sheets_on_table }

with test_tabs

const wedding_marks = "..#.# ....# ?#..# ?##.? ###??"

test "the squares between a Bishop's diagonals don't look counted" {
  tab = open_repair("11", wedding_marks)
  for step in ["Bishop", "Place at row 2, column 3"] { tab.click(step) }
  counted = numbered(5, [(1, 2), (1, 4), (2, 3), (3, 2), (3, 4), (4, 1), (4, 5)])
  expect lined_squares(tab, ".light-table", 5, at_least: 3) == counted
  for name in ["A", "B", "C", "D", "E", "F"] {
    expect lined_squares(tab, ".rack svg[data-sheet={name}]", 5) == counted
  }

  for step in ["Number 1", "Test the repair"] { tab.click(step) }
  expect tab.texts(css(".stamp")) == ["Mended"] and sheets_on_table(tab) == "D"
}
