import test_tabs { BrowserTab, css, wait }
import ../player {
  drawn_marks, enter_marks, open_cracker_repair, open_job, reload, save_elsewhere, saved_ledger,
  square, try_corner,
}
import ../rules/samples { marks_of }
import ../rules/work { Work }

with test_tabs

const eight_marks = "?##. ?.## ____ ____"

fn open_mended() -> BrowserTab {
  tab = open_cracker_repair()
  try_corner(tab, 3)
  tab
}

test "the question names all that will go" {
  tab = open_mended()
  tab.click("Start over")
  expect tab.is_visible(
    "Your marks, kept answers, repairs and stars for this job will be rubbed out."
  )
}

test "a yes spares the marks that another tab made while the question was open" {
  (first, second) = (open_mended(), open_job("6"))
  second.click("Start over")
  for step in ["Start over", "Rub it all out"] { first.click(step) }
  enter_marks(first, eight_marks)
  wait(1s)
  second.click("Rub it all out")
  wait(1s)
  for tab in [first, second] {
    expect drawn_marks(tab) == eight_marks
    reload(tab)
    expect drawn_marks(tab) == eight_marks
  }
}

test "a yes spares the marks that this tab never heard of, and shows them" {
  tab = open_mended()
  save_elsewhere(tab, "6", Work { marks: marks_of(eight_marks) }, is_heard: false)
  for step in ["Start over", "Rub it all out"] { tab.click(step) }
  expect drawn_marks(tab) == eight_marks
  reload(tab)
  expect drawn_marks(tab) == eight_marks
}

test "a change to another job doesn't stop a yes, and outlasts it" {
  (tab, other) = (open_mended(), open_job("1"))
  tab.click("Start over")
  other.press_in(square(0), "s")
  wait(1s)
  tab.click("Rub it all out")
  wait(1s)
  expect drawn_marks(tab) == "____ ____ ____ ____"
  reload(other)
  expect drawn_marks(other) == "#___ ____ ____ ____"
}
