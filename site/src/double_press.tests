import test_tabs { css, wait }
import ./hand { Hand, middle_of, open_for, scroll_page, scroll_to_foot }
import ./player {
  cracker_marks, drawn_marks, drawn_pencil, enter_marks, saved_ledger, square, try_corner,
}

with test_tabs

test "a double tap on the shop's invitation changes no mark" {
  set_time_limit(120s)
  tab = open_for(:finger, 390, 800, "1")
  enter_marks(tab, "###. .... ##.. ??.?")
  tab.click("All jobs")
  scroll_page(tab, -5000.0)
  Hand.finger.tap_twice(tab, "Open job 1", 150ms)
  expect drawn_marks(tab) == "###. .... ##.. ??.?"
  expect tab.attribute("Undo", "aria-disabled") == "true"
  tab.click("Check my marks")
  done = saved_ledger(tab).jobs["1"]
  expect done.is_surveyed and not done.has_failed_check
}

test "a double click on a card changes no mark, and a later click does" {
  set_time_limit(120s)
  tab = open_for(:mouse, 1280, 800, "2")
  enter_marks(tab, ".#?# .#?. #### .###")
  tab.click("All jobs")
  card = css(".order[href='?job=2']")
  scroll_page(tab, middle_of(tab, card).y - 400.0)
  Hand.mouse.tap_twice(tab, card, each(60ms, 250ms, 400ms))
  wait(1s)
  expect drawn_marks(tab) == ".#?# .#?. #### .###"
  tab.click(square(9))
  expect drawn_marks(tab) == ".#?# .#?. #_## .###"
}

test "a double tap on Trace pencils nothing" {
  set_time_limit(120s)
  tab = open_for(:finger, 390, 800, "18")
  scroll_to_foot(tab)
  Hand.finger.tap_twice(tab, "Trace", 150ms)
  bare = "______ ______ ______ ______ ______ ______"
  expect (drawn_marks(tab, side: 6), drawn_pencil(tab, side: 6)) == (bare, bare)
  expect tab.is_visible("Lift")
}

test "a double tap on Rub it all out marks nothing" {
  set_time_limit(120s)
  tab = open_for(:finger, 820, 1180, "6")
  enter_marks(tab, cracker_marks)
  tab.click("Check my marks")
  try_corner(tab, 3)
  tab.click("Start over")
  wait(1s)
  Hand.finger.tap_twice(tab, "Rub it all out", 150ms)
  expect drawn_marks(tab) == "____ ____ ____ ____"
}
