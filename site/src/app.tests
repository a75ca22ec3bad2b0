import test_tabs { css, open_tab }
import ./hand { Hand, click_slowly, open_for }
import ./player {
  drawn_area, drawn_marks, numbered, open_job, open_repair, pass_survey, save_elsewhere, square,
  try_corner,
}
import ./rules/samples { board_of, marks_of }
import ./rules/tracing { Paper }
import ./rules/work { Work }

with test_tabs

test "README.md's order runs as shown, from its first mark to its receipt" {
  set_time_limit(120s)
  tab = open_tab("/")
  click_slowly(tab, ["Open job 1"])
  for (is_shaded, squares) in [
    (false, numbered(4, [(2, 1), (2, 2), (2, 3), (2, 4)])),
    (true, numbered(4, [(1, 2), (1, 3)])),
    (false, numbered(4, [(1, 4)])),
    (true, numbered(4, [(1, 1)])),
    (false, numbered(4, [(3, 3), (4, 3)])),
    (true, numbered(4, [(3, 2)])),
    (false, numbered(4, [(3, 4)])),
    (true, numbered(4, [(3, 1)])),
  ] {
    for number in squares {
      if is_shaded { tab.click(square(number)) } else { tab.right_click(square(number)) }
    }
  }

  click_slowly(tab, ["Flag the rest"])
  expect drawn_marks(tab) == "###. .... ##.. ??.?"
  click_slowly(tab, ["Check my marks"])
  expect ["A", "B", "C"].map(name => drawn_area(tab, ".film[data-answer={name}] path"))
    == [[15], [13], [12]]

  click_slowly(tab, ["Column", "Place at column 4", "Number 1", "Test the repair"])
  expect tab.texts(css(".stamp")) == ["Mended"] and tab.count(css(".star.earned")) == 3
  expect tab.is_visible("Of 3 answers, only A agrees with your column clue 1 at column 4.")
}

test "every screen fits a small phone" {
  set_time_limit(120s)
  hand = each(Hand.all)
  failed = open_for(hand, 340, 640, "6")
  pass_survey(failed, "6")
  mended = open_for(hand, 340, 640, "6")
  try_corner(failed, 2)
  try_corner(mended, 3)
  (shop, survey) = (open_for(hand, 340, 640, "1"), open_for(hand, 340, 640, "14"))
  shop.click("All jobs")
  for tab in [shop, survey, failed, mended] { expect not tab.overflows_horizontally(css("html")) }
}

test "random play never panics, in either stage" {
  set_time_limit(480s)
  tab = if each(true, false) { open_job("1") } else { open_repair("6") }
  tab.run_random_steps(60)
}

test "random play never panics on tracing paper" {
  set_time_limit(240s)
  tab = open_job("6")
  marks = marks_of("?##. _.## #_._ ._._")
  answers = board_of("6").answers
  save_elsewhere(tab, "6", Work { marks, paper: Paper {}, kept: answers[..2] })
  tab.run_random_steps(40)
}
