import test_tabs { css, wait }
import ../player { drawn_marks, enter_marks, open_job, right_marks_on, square }

with test_tabs

test "Undo takes back a whole drag, and Redo brings it back" {
  tab = open_job("1")
  tab.click(square(15))
  tab.press("2")
  tab.drag(square(4), square(7))
  tab.press("ctrl+z")
  expect drawn_marks(tab) == "____ ____ ____ ___#"
  tab.click("Redo")
  expect drawn_marks(tab) == "____ .... ____ ___#"
}

test "a drag that goes on after an Undo can be undone by itself" {
  tab = open_job("1")
  tab.click(square(15))
  tab.hover(square(0))
  tab.pointer_down()
  tab.press("ctrl+z")
  tab.point_at(square(2), 20.0, 20.0)
  tab.pointer_up()
  expect drawn_marks(tab) == "_##_ ____ ____ ___#"
  tab.press("ctrl+z")
  expect drawn_marks(tab) == "____ ____ ____ ___#"
}

test "whatever changes the grid during a drag, the rest of the drag is one more step" {
  set_time_limit(120s)
  (tab, other) = (open_job("1"), open_job("1"))
  tab.press_in(square(15), "f")
  tab.hover(square(0))
  tab.pointer_down()
  match each("Undo", "Wipe", "a key", "another tab") {
    "a key" => tab.press_in(square(9), "c")
    "another tab" => other.press_in(square(9), "c")
    button => tab.press_in(button, "enter")
  }

  wait(1s)
  interrupted = drawn_marks(tab)
  tab.point_at(square(2), 20.0, 20.0)
  tab.pointer_up()
  expect drawn_marks(tab)[1..3] == "##"
  tab.click("Undo")
  expect drawn_marks(tab) == interrupted
}

test "Wipe and Flag the rest can be undone, and doing either twice is one step" {
  tab = open_job("1")
  tab.press_in(square(0), "s")
  tab.double_click("Flag the rest")
  tab.double_click("Wipe")
  expect drawn_marks(tab) == "____ ____ ____ ____"
  tab.click("Undo")
  expect drawn_marks(tab) == "#??? ???? ???? ????"
  tab.click("Undo")
  expect drawn_marks(tab) == "#___ ____ ____ ____"
}

test "the keys work as soon as a job opens" {
  tab = open_job("1")
  tab.press("3")
  expect tab.attribute("Flag", "aria-pressed") == "true"
}

test "two tabs share a job, and Undo in one spares the other's marks" {
  (first, second) = (open_job("1"), open_job("1"))
  first.press_in(square(0), "s")
  second.press_in(square(5), "c")
  wait(1s)
  first.press("ctrl+z")
  expect drawn_marks(first) == "#___ _.__ ____ ____"
  expect drawn_marks(second) == "#___ _.__ ____ ____"
}

test "a wipe can still be undone after another tab has marked another job" {
  (tab, other) = (open_job("1"), open_job("2"))
  enter_marks(tab, "###. ....")
  tab.click("Wipe")
  other.press_in(square(0), "s")
  wait(1s)
  tab.click("Undo")
  expect drawn_marks(tab) == "###. .... ____ ____"
}

test "a player can go on when the browser can't save" {
  tab = open_job("1")
  tab.set_storage_full(true)
  tab.press_in(square(0), "s")
  tab.press_in(square(1), "c")
  expect drawn_marks(tab) == "#.__ ____ ____ ____"
}

test "a check counts what's missing and what's wrong, and the answers wait until all is right" {
  tab = open_job("6")
  enter_marks(tab, "#.?? #?## #?.? .?__")
  tab.click("Check my marks")
  expect tab.is_visible("Mark every square first. You have 2 to go.")

  tab.press_in(square(14), "c")
  tab.click("Flag the rest")
  tab.click("Check my marks")
  expect tab.texts(css(".check p")) == [
    "1 forced square has the wrong color.",
    "2 squares that you settled can go either way.",
    "3 flagged squares are really forced.",
  ]

  enter_marks(tab, right_marks_on("6"))
  expect tab.count(css(".check, .film")) == 0
  tab.click("Check my marks")
  expect tab.count(css(".film")) == 4
}
