import test_tabs { css }
import ./player { open_job }

with test_tabs

test "the help explains every kind of clue, and its keys work once it's closed" {
  tab = open_job("1")
  tab.click("How to play")
  expect tab.count(css("dialog .legend li")) == 6
  tab.press("2")
  tab.press("escape")
  expect tab.attribute("Shade", "aria-pressed") == "true"
  tab.press("3")
  expect tab.attribute("Flag", "aria-pressed") == "true"
  tab.click(css("h1"))
  tab.press("2")
  expect tab.attribute("Clear", "aria-pressed") == "true"
}

test "the help explains the tracing paper, and T doesn't reach the grid behind it" {
  tab = open_job("1")
  tab.click("How to play")
  expect tab.texts(css("dialog h3")).has("Tracing paper")
  expect tab.has_text(css("dialog dl"), "Lay or lift the tracing paper")
  expect tab.has_text(css("dialog"), "Press a kept sheet to put that answer back on the paper")
  for key in ["t", "escape"] { tab.press(key) }
  expect tab.is_visible("Trace")
}
