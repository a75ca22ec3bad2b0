import test_tabs { BrowserTab, css, wait }
import ../hand { open_for, scroll_to_foot }
import ../player { save_elsewhere }
import ../rules/jobs
import ../rules/samples { marks_of }
import ../rules/work { Work }

with test_tabs

// Returns how many pixels of it are above or below the screen.
fn cut_off(tab: BrowserTab, selector: Str, height: Int) -> F64 {
  box = tab.bounding_box(css(selector))
  max(-box.y, 0.0) + max(box.y + box.height - F64(height), 0.0)
}

test "a sheet that's tapped on a phone held sideways brings every square into view" {
  set_time_limit(120s)
  (width, height) = each((915, 332), (932, 330))
  answers = jobs.find("18")?.puzzle.answers else panic("no such job")
  marks = marks_of("?..?.# #?.?.? ?...?? ####.# ?##.?? #?#?.?")
  tab = open_for(:finger, width, height, "18")
  save_elsewhere(tab, "18", Work { marks, kept: answers[..each(3, 6, 8)] })
  scroll_to_foot(tab)
  tab.tap("Put sheet 1 on the paper")
  wait(1s)
  expect tab.is_visible("Sheet 1 is on the paper.")
  expect cut_off(tab, ".squares", height) == 0.0
}
