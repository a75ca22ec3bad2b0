import test_tabs { wait }
import ../player { drawn_marks, open_job, square }

with test_tabs

test "Undo takes back a whole drag, and Redo brings it back" {
  tab = open_job("1")
  tab.click(square(15))
  tab.press("2")
  tab.drag(square(4), square(7))
  tab.press("ctrl+z")
  expect drawn_marks(tab) == "____ ____ ____ ___#"
  tab.click("Redo")
  expect drawn_marks(tab) == "____ .... ____ ___#"
}

test "Wipe and Flag the rest can be undone, and doing either twice is one step" {
  tab = open_job("1")
  tab.press_in(square(0), "s")
  tab.double_click("Flag the rest")
  tab.double_click("Wipe")
  expect drawn_marks(tab) == "____ ____ ____ ____"
  tab.click("Undo")
  expect drawn_marks(tab) == "#??? ???? ???? ????"
  tab.click("Undo")
  expect drawn_marks(tab) == "#___ ____ ____ ____"
}

test "the keys work as soon as a job opens" {
  tab = open_job("1")
  tab.press("3")
  expect tab.attribute("Flag", "aria-pressed") == "true"
}

test "two tabs share a job, and Undo in one spares the other's marks" {
  (first, second) = (open_job("1"), open_job("1"))
  first.press_in(square(0), "s")
  second.press_in(square(5), "c")
  wait(1s)
  first.press("ctrl+z")
  expect drawn_marks(first) == "#___ _.__ ____ ____"
  expect drawn_marks(second) == "#___ _.__ ____ ____"
}

test "a player can go on when the browser can't save" {
  tab = open_job("1")
  tab.set_storage_full(true)
  tab.press_in(square(0), "s")
  tab.press_in(square(1), "c")
  expect drawn_marks(tab) == "#.__ ____ ____ ____"
}
