import test_tabs { css }
import ../player { open_job, open_repair }

with test_tabs

test "Alt and an arrow is left to the browser while a clue is being placed" {
  tab = open_repair("6")
  tab.press_in("Block", "enter")
  tab.press_in(css("#spot-5"), "alt+right")
  expect tab.is_focused(css("#spot-5"))
}

test "on either grid, an arrow moves the focus unless Alt, Control or Command is held" {
  set_time_limit(120s)
  (tab, name) = if each(true, false) {
    (open_job("6"), "square")
  } else {
    (open_repair("6"), "spot")
  }

  if name == "spot" { tab.press_in("Block", "enter") }
  for (arrow, next) in [("left", 4), ("right", 6), ("up", 1), ("down", 9)] {
    for (held, end) in [("", next), ("alt+", 5), ("ctrl+", 5), ("meta+", 5)] {
      tab.press_in(css("#{name}-5"), "{held}{arrow}")
      expect tab.is_focused(css("#{name}-{end}"))
    }
  }
}
