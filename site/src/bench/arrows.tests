import test_tabs { css }
import ../player { open_cracker_repair }

with test_tabs

test "Alt and an arrow is left to the browser while a clue is being placed" {
  tab = open_cracker_repair()
  tab.press_in("Block", "enter")
  tab.press_in(css("#spot-5"), "alt+right")
  expect tab.is_focused(css("#spot-5"))
}
