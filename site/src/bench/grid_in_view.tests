// What a small screen is scrolled to show, after a hint, new paper or a kept answer.
import test_tabs { BrowserTab, css, wait }
import ../hand { Hand, open_for, scroll_page, scroll_to_foot }
import ../player {
  drawn_pencil, enter_marks, reach_third_hint, right_marks_on, save_elsewhere, saved_ledger, square,
}
import ../rules/samples { board_of, marks_of }
import ../rules/survey { Mark }
import ../rules/tracing { Paper }
import ../rules/work { Star, Work }

with test_tabs

test "a hint is brought into view on a phone" {
  set_time_limit(120s)
  tab = open_for(each(Hand.all), 390, 700, "6")
  tab.click("Hint")
  box = tab.bounding_box(css(".hint"))
  expect box.y + box.height <= 701.0
}

fn expect_on_phone_with_grid(tab: BrowserTab, buttons: [Str]) {
  wait(1s)
  for target in [css(".pad")] + buttons.map(it => Text(it)) {
    box = tab.bounding_box(target)
    expect -1.0 <= box.y and box.y + box.height <= 801.0
    expect 0.0 <= box.x and box.x + box.width <= 390.0
  }
}

const paper_buttons: List<Str> = ["Shade", "Clear", "Lift", "Undo", "Redo", "Wipe"]

test "a phone shows the grid with the paper's buttons, when a hint is traced" {
  set_time_limit(120s)
  tab = open_for(each(Hand.all), 390, 800, "18")
  reach_third_hint(tab)
  tab.click("Trace it")
  expect_on_phone_with_grid(tab, paper_buttons + ["Rule it out"])
  tab.tap(square(35))
  expect tab.name_of(square(35)) == "row 6, column 6: pencilled shaded"
  expect_on_phone_with_grid(tab, paper_buttons + ["Rule it out"])
}

// Order 18 has the most answers that a board may, and a walk-in has the longest note.
test "a phone shows the grid with the paper's buttons, when every answer is kept" {
  set_time_limit(240s)
  id = each("18", "journeyman-10001")
  answers = board_of(id).answers
  marks = answers[0].map(is_shaded => if is_shaded { Mark.shaded } else { Mark.clear })
  tab = open_for(each(Hand.all), 390, 800, id)
  save_elsewhere(tab, id, Work { marks, kept: answers[1..] })
  tab.click("Trace")
  expect_on_phone_with_grid(tab, paper_buttons + ["Keep this answer"])
  tab.click("Keep this answer")
  expect tab.count(css(".kept li")) == answers.size
  expect_on_phone_with_grid(tab, paper_buttons + ["Keep this answer", css(".kept")])
  tab.click("Lift")
  expect_on_phone_with_grid(tab, ["Trace", "Flag what differs"])
  tab.resize(340, 640)
  expect not tab.overflows_horizontally(css("html"))
}

fn tap_first_kept_from_foot(tab: BrowserTab) {
  scroll_to_foot(tab)
  expect tab.bounding_box(css(".pad")).y < -1.0
  tab.tap("Put sheet 1 on the paper")
}

test "a kept answer that's tapped on a phone brings the whole grid into view, each time" {
  set_time_limit(240s)
  tab = open_for(each(Hand.all), 390, 800, "18")
  enter_marks(tab, right_marks_on("18"))
  tab.click("Trace")
  enter_marks(tab, ".....# ##.#.. .....# ####.# .##.#. ###...")
  for button in ["Keep this answer", "Lift"] { tab.click(button) }

  // The paper is lifted, then wiped, and then shows that answer already.
  for wipes in [true, false, false] {
    tap_first_kept_from_foot(tab)
    expect_on_phone_with_grid(tab, paper_buttons + [css(".paper-note")])
    expect drawn_pencil(tab, side: 6) == "C__.__ _#_#_. .___.# ______ .___#. _#_._."
    expect tab.is_visible("Sheet 1 is on the paper.")
    if wipes { tab.click("Wipe") }
  }

  for button in ["Lift", "Check my marks"] { tab.click(button) }
  done = saved_ledger(tab).jobs["18"]
  expect done.is_surveyed and not Star.all.any(star => done.has_lost(star))
}

test "a phone shows the grid with the reason that a kept answer is refused, each time" {
  set_time_limit(240s)
  answers = board_of("18").answers
  marks = answers[0].map(is_shaded => if is_shaded { Mark.clear } else { Mark.shaded })
  tab = open_for(each(Hand.all), 390, 800, "18")
  save_elsewhere(tab, "18", Work { marks, paper: each(none, some(Paper {})), kept: answers })
  for _ in 0..2 {
    tap_first_kept_from_foot(tab)
    expect_on_phone_with_grid(tab, [css(".clash")])
  }
}

// Returns how many pixels of it are above or below the screen.
fn cut_off(tab: BrowserTab, selector: Str, height: Int) -> F64 {
  box = tab.bounding_box(css(selector))
  max(-box.y, 0.0) + max(box.y + box.height - F64(height), 0.0)
}

test "a kept answer that's tapped on a phone held sideways brings every square and clue into view" {
  set_time_limit(120s)
  (width, height) = each((915, 332), (932, 330))
  answers = board_of("18").answers
  marks = marks_of(right_marks_on("18"))
  tab = open_for(:finger, width, height, "18")
  save_elsewhere(tab, "18", Work { marks, kept: answers[..each(1, 3, 6, 8)] })
  scroll_to_foot(tab)
  tab.tap("Put sheet 1 on the paper")
  wait(1s)
  expect tab.is_visible("Sheet 1 is on the paper.")
  expect cut_off(tab, ".squares", height) == 0.0
  expect tab.bounding_boxes(css(".pad .printed")).all(box => box.y >= 0.0)
}

// The orders have each size of grid, and the mat is pinned at the two greater widths.
test "on any screen that's tall enough, a kept answer brings the grid into view, or else its refusal" {
  set_time_limit(240s)
  (id, width, is_refused) = (each("6", "12", "18"), each(667, 915, 1280), each(false, true))
  answers = board_of(id).answers
  marks = answers[0].map(is_shaded => if is_refused and is_shaded { Mark.clear } else { :blank })
  tab = open_for(:finger, width, 300, id)
  least = tab.bounding_box(css(".squares")).height.ceil().to_int() else panic("it has no height")
  for spare in [1, 25, 60, 90, 300] {
    tab.resize(width, least + spare)
    for (count, down) in [(1, 5000.0), (answers.size, 5000.0), (answers.size, -5000.0)] {
      save_elsewhere(tab, id, Work { marks, kept: answers[..count] })
      tab.focus("Put sheet 1 on the paper")
      scroll_page(tab, down)
      tab.press("enter")
      wait(1s)
      expect cut_off(tab, if is_refused { ".clash" } else { ".squares" }, least + spare) < 1.0
    }
  }
}
