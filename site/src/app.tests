import test_tabs { css, open_tab }
import ./player { open_cracker_repair, open_job, try_corner }

with test_tabs

test "every screen fits a small phone" {
  set_time_limit(120s)
  (failed, mended) = (open_cracker_repair(), open_job("6"))
  try_corner(failed, 2)
  try_corner(mended, 3)
  for tab in [open_tab("/"), open_job("14"), failed, mended] {
    tab.resize(340, 640)
    expect not tab.overflows_horizontally(css("html"))
  }
}

test "a hint is brought into view on a phone" {
  set_time_limit(120s)
  tab = open_job("6")
  tab.resize(390, 700)
  tab.click("Hint")
  box = tab.bounding_box(css(".hint"))
  expect box.y + box.height <= 701.0
}
