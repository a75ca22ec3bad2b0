import test_tabs { css, open_tab, wait }
import ./player { drawn_marks, open_cracker_repair, open_job, square, try_corner }

with test_tabs

test "every screen fits a small phone" {
  set_time_limit(120s)
  (failed, mended) = (open_cracker_repair(), open_job("6"))
  try_corner(failed, 2)
  try_corner(mended, 3)
  for tab in [open_tab("/"), open_job("14"), failed, mended] {
    tab.resize(340, 640)
    expect not tab.overflows_horizontally(css("html"))
  }
}

test "a hint is brought into view on a phone" {
  set_time_limit(120s)
  tab = open_job("6")
  tab.resize(390, 700)
  tab.click("Hint")
  box = tab.bounding_box(css(".hint"))
  expect box.y + box.height <= 701.0
}

test "saved work that can't be read doesn't stop play" {
  tab = open_job("1")
  tab.store(
    :local,
    "repair-shop",
    each("nonsense", `{"jobs":{"1":{"marks":["shaded"],"is_surveyed":true}}}`),
  )
  tab.visit("/")
  tab.click("Open job 1")
  wait(1s)
  tab.press_in(square(3), "c")
  expect drawn_marks(tab) == "___. ____ ____ ____"
}

test "random play never panics, in either stage" {
  set_time_limit(480s)
  tab = if each(true, false) { open_job("1") } else { open_cracker_repair() }
  tab.run_random_steps(60)
}
