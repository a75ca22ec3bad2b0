import test_tabs { css }
import ../hand { Hand, open_for, scroll_to_foot }
import ../player { drawn_marks, drawn_pencil, enter_marks, square }

with test_tabs

const five_bare_rows = "______ ______ ______ ______ ______"

test "a tap or a drag that closes a hint at the foot of the page keeps to its own squares" {
  set_time_limit(120s)
  (hand, width, height) = each((Hand.finger, 390, 800), (Hand.mouse, 1024, 700))
  tab = open_for(hand, width, height, "18")
  tab.click("Hint")
  scroll_to_foot(tab)
  (pixels, last_row) = each((1.0, "_#____"), (2.0 * tab.bounding_box(square(31)).width, "_###__"))
  hand.brush(tab, square(31), pixels)
  expect drawn_marks(tab, side: 6) == "{five_bare_rows} {last_row}"
  expect tab.count(css(".hint")) == 0
  tab.click("Undo")
  expect drawn_marks(tab, side: 6) == "{five_bare_rows} ______"
}

test "a tap that closes a failed check rubs out just its own square" {
  set_time_limit(120s)
  tab = open_for(:finger, 390, 800, "18")
  enter_marks(tab, "?..?.# #?.?.? ?...?? ####.# ?##.?? ###?.?")
  tab.click("Check my marks")
  scroll_to_foot(tab)
  Hand.finger.brush(tab, square(31), 1.0)
  expect drawn_marks(tab, side: 6) == "?..?.# #?.?.? ?...?? ####.# ?##.?? #_#?.?"
}

test "a tap that closes a refusal pencils just its own square" {
  set_time_limit(120s)
  tab = open_for(:finger, 820, 1180, "18")
  tab.click("Trace")
  enter_marks(tab, ".....# ##.#.. .....# ####.# .##.#. ###...")
  for button in ["Keep this answer", "Lift"] { tab.click(button) }
  enter_marks(tab, "#")
  for button in ["Trace", "Put sheet 1 on the paper"] { tab.click(button) }
  expect tab.count(css(".clash")) == 1
  scroll_to_foot(tab)
  Hand.finger.brush(tab, square(31), 1.0)
  expect drawn_pencil(tab, side: 6) == "{five_bare_rows} _S____"
}
