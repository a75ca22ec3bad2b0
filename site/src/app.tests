import test_tabs { css }
import ./hand { Hand, open_for }
import ./player { open_job, open_repair, pass_survey, save_elsewhere, try_corner }
import ./rules/samples { board_of, marks_of }
import ./rules/tracing { Paper }
import ./rules/work { Work }

with test_tabs

test "every screen fits a small phone" {
  set_time_limit(120s)
  hand = each(Hand.all)
  failed = open_for(hand, 340, 640, "6")
  pass_survey(failed, "6")
  mended = open_for(hand, 340, 640, "6")
  try_corner(failed, 2)
  try_corner(mended, 3)
  (shop, survey) = (open_for(hand, 340, 640, "1"), open_for(hand, 340, 640, "14"))
  shop.click("All jobs")
  for tab in [shop, survey, failed, mended] { expect not tab.overflows_horizontally(css("html")) }
}

test "random play never panics, in either stage" {
  set_time_limit(480s)
  tab = if each(true, false) { open_job("1") } else { open_repair("6") }
  tab.run_random_steps(60)
}

test "random play never panics on tracing paper" {
  set_time_limit(240s)
  tab = open_job("6")
  marks = marks_of("?##. _.## #_._ ._._")
  answers = board_of("6").answers
  save_elsewhere(tab, "6", Work { marks, paper: Paper {}, kept: answers[..2] })
  tab.run_random_steps(40)
}
