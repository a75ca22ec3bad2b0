import test_tabs { css, wait }
import ../player { drawn_area, drawn_marks, lined_squares, open_job, reload, square }
import ../rules/samples { board_of }

with test_tabs

test "each pen makes its mark, and a second touch rubs it out" {
  tab = open_job("1")
  tab.click(square(1))
  tab.click("Clear")
  tab.click(square(4))
  tab.click("Flag")
  tab.click(square(14))
  expect drawn_marks(tab) == "_#__ .___ ____ __?_"
  expect tab.name_of(square(14)) == "row 4, column 3: flagged"

  tab.click(square(14))
  tab.click(square(1))
  tab.right_click(square(15))
  expect drawn_marks(tab) == "_?__ .___ ____ ___."
}

test "the keys move and mark, and stop at the edges" {
  tab = open_job("1")
  tab.focus(square(3))
  for key in [
    "right", "up", "s", "down", "c", "left", "f", "down", "enter", "left", "s", "backspace",
    "ctrl+c",
  ] {
    tab.press(key)
  }

  expect drawn_marks(tab) == "___# __?. __#_ ____"
}

test "a drag marks all that it passes over, spares other marks, and ends when it's let go" {
  tab = open_job("1")
  tab.right_click(square(6))
  tab.drag(square(4), square(7))
  tab.hover(square(11))
  expect drawn_marks(tab) == "____ ##.# ____ ____"
}

test "a tap marks once, and a touch that's interrupted marks no more" {
  tab = open_job("1")
  tab.tap(square(15))
  tab.finger_down(square(0), 20.0, 20.0)
  tab.finger_move(square(4), 20.0, 20.0)
  tab.cancel_touch()
  tab.hover(square(8))
  expect drawn_marks(tab) == "#___ #___ ____ ___#"
}

test "marks outlast a reload, and belong to their own job" {
  tab = open_job("1")
  tab.click(square(2))
  reload(tab)
  expect drawn_marks(tab) == "__#_ ____ ____ ____"
  expect tab.attribute("Undo", "aria-disabled") == "true"

  tab.click("The Puzzle Repair Shop")
  tab.click(css(".order[href='?job=2']"))
  wait(1s)
  expect drawn_marks(tab) == "____ ____ ____ ____"
}

test "a clue fades when it's met, and turns red when it's broken" {
  tab = open_job("1")
  row = css("[aria-label='row clue 0 at row 2']")
  for number in 4..7 { tab.press_in(square(number), "c") }
  expect tab.attribute(row, "data-standing") == "open"
  tab.press_in(square(7), "c")
  expect tab.attribute(row, "data-standing") == "met"
  tab.press_in(square(7), "s")
  expect tab.attribute(row, "data-standing") == "broken"
}

test "pointing at a clue shows the squares that it counts" {
  tab = open_job("1")
  tab.hover(square(10))
  expect drawn_area(tab, ".pad .wash") == [6, 9, 10, 11, 14]
  tab.hover(square(15))
  expect tab.count(css(".pad .wash")) == 0
}

test "a key shows the squares that a clue counts" {
  tab = open_job("1")
  tab.press_in(square(15), "n")
  expect tab.count(css(".pad .wash")) == 1
  expect drawn_area(tab, ".pad .wash") == [12, 13, 14, 15]

  // The outline stays while the player works inside it.
  for key in ["left", "c"] { tab.press(key) }
  expect drawn_area(tab, ".pad .wash") == [12, 13, 14, 15]
  tab.press("up")
  expect tab.count(css(".pad .wash")) == 0
}

// Order 13 has clues of all six kinds.
test "from any square, the keys outline each clue that counts it, and then none" {
  set_time_limit(120s)
  puzzle = board_of("13")
  areas = puzzle.clues.map(printed => printed.place.squares(6).map(it => Int(it)))
  tab = open_job("13")
  for number in 0..36 {
    for area in areas.filter(it => it.has(number)) {
      tab.press_in(square(number), "n")
      expect drawn_area(tab, ".pad .wash", side: 6) == area

      // No other square is so fenced in that it looks counted.
      expect lined_squares(tab, ".pad", 6, at_least: 3).all(fenced => area.has(fenced))
    }

    tab.press_in(square(number), "n")
    expect tab.count(css(".pad .wash")) == 0
  }
}

test "a drag that's let go off the paper is over" {
  tab = open_job("1")
  tab.drag(square(3), css("h1"))
  tab.hover(square(12))
  expect drawn_marks(tab) == "___# ____ ____ ____"
}
