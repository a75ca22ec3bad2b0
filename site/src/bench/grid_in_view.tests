import test_tabs { BrowserTab, css, wait }
import ../hand { open_for, scroll_page, scroll_to_foot }
import ../player { right_marks_on, save_elsewhere }
import ../rules/samples { board_of, marks_of }
import ../rules/survey { Mark }
import ../rules/work { Work }

with test_tabs

// Returns how many pixels of it are above or below the screen.
fn cut_off(tab: BrowserTab, selector: Str, height: Int) -> F64 {
  box = tab.bounding_box(css(selector))
  max(-box.y, 0.0) + max(box.y + box.height - F64(height), 0.0)
}

test "a sheet that's tapped on a phone held sideways brings every square and clue into view" {
  set_time_limit(120s)
  (width, height) = each((915, 332), (932, 330))
  answers = board_of("18").answers
  marks = marks_of(right_marks_on("18"))
  tab = open_for(:finger, width, height, "18")
  save_elsewhere(tab, "18", Work { marks, kept: answers[..each(1, 3, 6, 8)] })
  scroll_to_foot(tab)
  tab.tap("Put sheet 1 on the paper")
  wait(1s)
  expect tab.is_visible("Sheet 1 is on the paper.")
  expect cut_off(tab, ".squares", height) == 0.0
  expect tab.bounding_boxes(css(".pad .printed")).all(box => box.y >= 0.0)
}

// The orders have each size of grid, and the mat is pinned at the two greater widths.
test "on any screen that's tall enough, a sheet brings the grid into view, or else its refusal" {
  set_time_limit(240s)
  (id, width, is_refused) = (each("6", "12", "18"), each(667, 915, 1280), each(false, true))
  answers = board_of(id).answers
  marks = answers[0].map(is_shaded => if is_refused and is_shaded { Mark.clear } else { :blank })
  tab = open_for(:finger, width, 300, id)
  least = tab.bounding_box(css(".squares")).height.ceil().to_int() else panic("it has no height")
  for spare in [1, 25, 60, 90, 300] {
    tab.resize(width, least + spare)
    for (sheets, down) in [(1, 5000.0), (answers.size, 5000.0), (answers.size, -5000.0)] {
      save_elsewhere(tab, id, Work { marks, kept: answers[..sheets] })
      tab.focus("Put sheet 1 on the paper")
      scroll_page(tab, down)
      tab.press("enter")
      wait(1s)
      expect cut_off(tab, if is_refused { ".clash" } else { ".squares" }, least + spare) < 1.0
    }
  }
}
