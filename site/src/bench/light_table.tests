import test_tabs { css }
import ../player { cracker_marks, lined_squares, numbered, open_repair, sheets_on_table }
import ../rules/clue
import ../rules/jobs
import ../wording

with test_tabs

const wedding_marks = "..#.# ....# ?#..# ?##.? ###??"
const professor_marks = ".###?? ??.#?. ##?### #??... ?##... ?..#.."

test "the squares between a Bishop's diagonals don't look counted" {
  tab = open_repair("11", wedding_marks)
  for step in ["Bishop", "Place at row 2, column 3"] { tab.click(step) }
  counted = numbered(5, [(1, 2), (1, 4), (2, 3), (3, 2), (3, 4), (4, 1), (4, 5)])
  expect lined_squares(tab, ".light-table", 5, at_least: 3) == counted
  for name in ["A", "B", "C", "D", "E", "F"] {
    expect lined_squares(tab, ".rack svg[data-sheet={name}]", 5) == counted
  }

  for step in ["Number 1", "Test the repair"] { tab.click(step) }
  expect tab.texts(css(".stamp")) == ["Mended"] and sheets_on_table(tab) == "D"
}

// These three trays have all six kinds, on all three sizes of grid.
test "wherever a blank is held, the red is on just the squares that it counts" {
  set_time_limit(120s)
  (id, marks) = each(("6", cracker_marks), ("11", wedding_marks), ("16", professor_marks))
  puzzle = jobs.find(id)?.puzzle else panic("no such order")
  tab = open_repair(id, marks)
  for kind in puzzle.tray {
    tab.click(kind.title)
    for i, place in clue.places(kind, puzzle.side) {
      tab.hover("Place at {wording.place_name(place)}")
      counted = place.squares(puzzle.side).map(it => Int(it))
      sheet = wording.letter(i % puzzle.answers.size)
      expect lined_squares(tab, ".light-table", puzzle.side) == counted
      expect lined_squares(tab, ".rack svg[data-sheet={sheet}]", puzzle.side) == counted
    }
  }
}
