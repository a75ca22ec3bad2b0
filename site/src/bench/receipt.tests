import json
import test_tabs { BrowserTab, css }
import ../hand { click_slowly, open_for }
import ../player {
  enter_marks, open_job, open_repair, pass_survey, reload, right_marks_on, transparencies_on_table,
  try_corner,
}
import ../rules/samples { extra, marks_of }

with test_tabs

fn earned(tab: BrowserTab) -> List<Text> { tab.texts(css(".receipt li:not(.missed)")) }

test "either repair is accepted, and a miss between them costs nothing" {
  tab = open_repair("6")
  try_corner(tab, 1)
  expect tab.is_visible(
    "Of 4 answers, only C agrees with your corner clue 1 at rows 2–3, columns 1–2."
  )
  expect transparencies_on_table(tab) == "C"

  tab.click("Find another")
  try_corner(tab, 1)
  expect tab.is_visible("You've found 1 of this tray's 2 repairs.")

  tab.click("Find another")
  try_corner(tab, 0)
  try_corner(tab, 3)
  reload(tab)
  expect transparencies_on_table(tab) == "B"
  expect tab.is_visible("You've found every repair in the tray.")
  expect earned(tab).size == 3
}

test "a failed repair costs its star, and an unfinished check doesn't" {
  tab = open_job("6")
  tab.click("Check my marks")
  pass_survey(tab, "6")
  try_corner(tab, 2)
  try_corner(tab, 3)
  expect earned(tab) == ["Marks right first time", "No hints"]
}

test "a failed check and a hint each cost their star" {
  tab = open_job("6")
  for step in ["Hint", "Flag the rest", "Check my marks"] { tab.click(step) }
  pass_survey(tab, "6")
  try_corner(tab, 3)
  expect earned(tab) == ["Repair right first time"]
}

test "a repair that's saved twice, or beside one from no tray, counts as one" {
  repairs = [extra("o10=3"), extra(each("o10=3", "+11=2"))]
  saved = Work { marks: marks_of(right_marks_on("6")), is_surveyed: true, repairs }
  tab = open_job("6")
  tab.store(:local, "repair-shop", `{"jobs":{"6":` + json.encode(saved) + "}}")
  reload(tab)
  expect tab.texts(css(".others p")) == ["You've found 1 of this tray's 2 repairs."]
  expect transparencies_on_table(tab) == "B"

  tab.click("Find another")
  try_corner(tab, 1)
  expect tab.texts(css(".others p")) == ["You've found every repair in the tray."]
}

test "hints alone mend the last order, and the next job is then the first" {
  set_time_limit(120s)
  tab = open_for(:mouse, 1280, 800, "18")
  enter_marks(tab, right_marks_on("18"))
  click_slowly(tab, ["Check my marks", "Hint", "Hint", "Hint", "Test the repair"])
  expect tab.texts(css(".missed")) == ["Missed: No hints"]
  click_slowly(tab, ["Next job"])
  expect tab.address() == "/?job=1" and tab.texts(css("h1")) == ["The Parish Newsletter"]
}
