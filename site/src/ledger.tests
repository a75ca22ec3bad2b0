import test_tabs
import ./player {
  cracker_marks, drawn_marks, enter_marks, open_cracker_repair, open_job, save_elsewhere,
  saved_ledger, square, try_corner,
}
import ./rules/samples { marks_of }

with test_tabs

test "a mark in a tab that's behind doesn't rub out another tab's marks" {
  tab = open_job("1")
  save_elsewhere(tab, "1", Work { marks: marks_of("###. .... ____ ____") }, is_heard: false)
  tab.press_in(square(15), "f")
  expect drawn_marks(tab).starts_with("###. ....")
  tab.press_in(square(15), "f")
  expect drawn_marks(tab) == "###. .... ____ ___?"
}

test "a check costs no star for a grid that the player hasn't seen" {
  tab = open_job("6")
  enter_marks(tab, cracker_marks)
  save_elsewhere(tab, "6", Work {}, is_heard: false)
  tab.click("Check my marks")
  expect not saved_ledger(tab).jobs["6"].has_failed_check
}

test "a repair isn't saved into a job that another tab has started over" {
  tab = open_cracker_repair()
  save_elsewhere(tab, "6", Work {}, is_heard: false)
  try_corner(tab, 3)
  expect saved_ledger(tab).jobs["6"].repairs == []
}
