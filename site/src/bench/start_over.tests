import test_tabs { BrowserTab, css, wait }
import ../player {
  drawn_marks, enter_marks, open_job, open_repair, pass_survey, reload, save_elsewhere,
  saved_ledger, square, try_corner,
}
import ../rules/samples { board_of, extra, marks_of }
import ../rules/work { Work }

with test_tabs

const eight_marks = "?##. ?.## ____ ____"

fn open_mended() -> BrowserTab {
  tab = open_repair("6")
  try_corner(tab, 3)
  tab
}

test "starting over asks first" {
  tab = open_mended()
  for step in ["Start over", "Cancel"] { tab.click(step) }
  expect tab.count(css(".receipt")) == 1
  for step in ["Start over", "Rub it all out"] { tab.click(step) }
  expect drawn_marks(tab) == "____ ____ ____ ____"
}

test "a lost star outlasts a reload, and starting over gives it back and spares other jobs" {
  other = open_job("1")
  other.press_in(square(0), "s")
  tab = open_repair("6")
  try_corner(tab, 2)
  reload(tab)
  try_corner(tab, 3)
  expect tab.texts(css(".missed")) == ["Missed: Repair right first time"]

  for step in ["Start over", "Rub it all out"] { tab.click(step) }
  pass_survey(tab, "6")
  try_corner(tab, 1)
  expect tab.is_visible("You've found 1 of this tray's 2 repairs.")
  expect tab.count(css(".missed")) == 0
  wait(1s)
  expect drawn_marks(other) == "#___ ____ ____ ____"
}

test "the question names all that will go" {
  tab = open_mended()
  tab.click("Start over")
  expect tab.is_visible(
    "Your marks, kept answers, repairs and stars for this job will be rubbed out."
  )
}

test "a yes spares the marks that another tab made while the question was open" {
  (first, second) = (open_mended(), open_job("6"))
  second.click("Start over")
  for step in ["Start over", "Rub it all out"] { first.click(step) }
  enter_marks(first, eight_marks)
  wait(1s)
  second.click("Rub it all out")
  wait(1s)
  for tab in [first, second] {
    expect drawn_marks(tab) == eight_marks
    reload(tab)
    expect drawn_marks(tab) == eight_marks
  }
}

test "a yes spares the marks that this tab never heard of, and shows them" {
  tab = open_mended()
  save_elsewhere(tab, "6", Work { marks: marks_of(eight_marks) }, is_heard: false)
  for step in ["Start over", "Rub it all out"] { tab.click(step) }
  expect drawn_marks(tab) == eight_marks
  reload(tab)
  expect drawn_marks(tab) == eight_marks
}

test "a change to another job doesn't stop a yes, and outlasts it" {
  (tab, other) = (open_mended(), open_job("1"))
  tab.click("Start over")
  other.press_in(square(0), "s")
  wait(1s)
  tab.click("Rub it all out")
  wait(1s)
  expect drawn_marks(tab) == "____ ____ ____ ____"
  reload(other)
  expect drawn_marks(other) == "#___ ____ ____ ____"
}

// What another tab may have made of the job, by going on with it or by starting it over.
fn changes_to(mended: Work) -> List<Work> {
  answers = board_of("6").answers
  [
    Work { ..mended, repairs: mended.repairs + [extra("o10=1")] },
    Work { ..mended, repairs: [extra("o10=1")] },
    Work { ..mended, repairs: [] },
    Work { ..mended, has_had_help: true },
    Work { ..mended, kept: answers[..1] },
    Work { marks: mended.marks },
    Work { marks: marks_of("____ ____ ____ ____"), kept: answers[..1] },
  ]
}

test "however and whenever the job has changed, a yes rubs out nothing and the tab catches up" {
  set_time_limit(120s)
  tab = open_mended()
  newer = each(changes_to(saved_ledger(tab).jobs["6"]))
  (is_asked_first, is_heard) = each((true, true), (true, false), (false, false))
  if is_asked_first { tab.click("Start over") }
  save_elsewhere(tab, "6", newer, is_heard: is_heard)
  if not is_asked_first { tab.click("Start over") }
  wait(1s)
  tab.click("Rub it all out")
  expect saved_ledger(tab).jobs["6"] == newer

  // A receipt may stay on any repair that's still there, so that one is only counted.
  shown = tab.texts(css(".mat, .receipt li, .others, .steps, .kept"))
  reload(tab)
  if newer.repairs.size == 2 {
    expect shown.has("You've found every repair in the tray.")
  } else {
    expect shown == tab.texts(css(".mat, .receipt li, .others, .steps, .kept"))
  }
}
