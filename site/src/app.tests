import test_tabs { BrowserTab, css, open_tab, wait }
import ./hand { scroll_to_foot }
import ./player {
  drawn_marks, drawn_pencil, enter_marks, open_job, open_repair, reach_third_hint, right_marks_on,
  save_elsewhere, saved_ledger, square, try_corner,
}
import ./rules/samples { board_of, marks_of }
import ./rules/survey { Mark }
import ./rules/tracing { Paper }
import ./rules/work { Star, Work }

with test_tabs

test "every screen fits a small phone" {
  set_time_limit(120s)
  (failed, mended) = (open_repair("6"), open_job("6"))
  try_corner(failed, 2)
  try_corner(mended, 3)
  for tab in [open_tab("/"), open_job("14"), failed, mended] {
    tab.resize(340, 640)
    expect not tab.overflows_horizontally(css("html"))
  }
}

test "a hint is brought into view on a phone" {
  set_time_limit(120s)
  tab = open_job("6")
  tab.resize(390, 700)
  tab.click("Hint")
  box = tab.bounding_box(css(".hint"))
  expect box.y + box.height <= 701.0
}

fn expect_on_phone_with_grid(tab: BrowserTab, buttons: [Str]) {
  wait(1s)
  for target in [css(".pad")] + buttons.map(it => Text(it)) {
    box = tab.bounding_box(target)
    expect -1.0 <= box.y and box.y + box.height <= 801.0
    expect 0.0 <= box.x and box.x + box.width <= 390.0
  }
}

const paper_buttons: List<Str> = ["Shade", "Clear", "Lift", "Undo", "Redo", "Wipe"]

test "a phone shows the grid with the paper's buttons, when a hint is traced" {
  set_time_limit(120s)
  tab = open_job("18")
  tab.resize(390, 800)
  reach_third_hint(tab)
  tab.click("Trace it")
  expect_on_phone_with_grid(tab, paper_buttons + ["Rule it out"])
  tab.tap(square(35))
  expect tab.name_of(square(35)) == "row 6, column 6: pencilled shaded"
  expect_on_phone_with_grid(tab, paper_buttons + ["Rule it out"])
}

// Order 18 has the most answers that a board may, and a walk-in has the longest note.
test "a phone shows the grid with the paper's buttons, when every answer is kept" {
  set_time_limit(240s)
  id = each("18", "journeyman-10001")
  answers = board_of(id).answers
  marks = answers[0].map(is_shaded => if is_shaded { Mark.shaded } else { Mark.clear })
  tab = open_job(id)
  tab.resize(390, 800)
  save_elsewhere(tab, id, Work { marks, kept: answers[1..] })
  tab.click("Trace")
  expect_on_phone_with_grid(tab, paper_buttons + ["Keep this answer"])
  tab.click("Keep this answer")
  expect tab.count(css(".kept li")) == answers.size
  expect_on_phone_with_grid(tab, paper_buttons + ["Keep this answer", css(".kept")])
  tab.click("Lift")
  expect_on_phone_with_grid(tab, ["Trace", "Flag what differs"])
  tab.resize(340, 640)
  expect not tab.overflows_horizontally(css("html"))
}

fn tap_first_sheet_from_foot(tab: BrowserTab) {
  scroll_to_foot(tab)
  expect tab.bounding_box(css(".pad")).y < -1.0
  tab.tap("Put sheet 1 on the paper")
}

test "a sheet that's tapped on a phone brings the whole grid into view, each time" {
  set_time_limit(240s)
  tab = open_job("18")
  tab.resize(390, 800)
  enter_marks(tab, right_marks_on("18"))
  tab.click("Trace")
  enter_marks(tab, ".....# ##.#.. .....# ####.# .##.#. ###...")
  for button in ["Keep this answer", "Lift"] { tab.click(button) }

  // The paper is lifted, then wiped, and then shows that answer already.
  for wipes in [true, false, false] {
    tap_first_sheet_from_foot(tab)
    expect_on_phone_with_grid(tab, paper_buttons + [css(".paper-note")])
    expect drawn_pencil(tab, side: 6) == "C__.__ _#_#_. .___.# ______ .___#. _#_._."
    expect tab.is_visible("Sheet 1 is on the paper.")
    if wipes { tab.click("Wipe") }
  }

  for button in ["Lift", "Check my marks"] { tab.click(button) }
  done = saved_ledger(tab).jobs["18"]
  expect done.is_surveyed and not Star.all.any(star => done.has_lost(star))
}

test "a phone shows the grid with the reason that a sheet is refused, each time" {
  set_time_limit(240s)
  answers = board_of("18").answers
  marks = answers[0].map(is_shaded => if is_shaded { Mark.clear } else { Mark.shaded })
  tab = open_job("18")
  tab.resize(390, 800)
  save_elsewhere(tab, "18", Work { marks, paper: each(none, some(Paper {})), kept: answers })
  for _ in 0..2 {
    tap_first_sheet_from_foot(tab)
    expect_on_phone_with_grid(tab, [css(".clash")])
  }
}

test "saved work that can't be read doesn't stop play" {
  tab = open_job("1")
  tab.store(
    :local,
    "repair-shop",
    each("nonsense", `{"jobs":{"1":{"marks":["shaded"],"is_surveyed":true}}}`),
  )
  tab.visit("/")
  tab.click("Open job 1")
  wait(1s)
  tab.press_in(square(3), "c")
  expect drawn_marks(tab) == "___. ____ ____ ____"
}

test "random play never panics, in either stage" {
  set_time_limit(480s)
  tab = if each(true, false) { open_job("1") } else { open_repair("6") }
  tab.run_random_steps(60)
}

test "random play never panics on tracing paper" {
  set_time_limit(240s)
  tab = open_job("6")
  marks = marks_of("?##. _.## #_._ ._._")
  answers = board_of("6").answers
  save_elsewhere(tab, "6", Work { marks, paper: Paper {}, kept: answers[..2] })
  tab.run_random_steps(40)
}
