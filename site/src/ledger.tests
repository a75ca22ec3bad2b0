import test_tabs { BrowserTab, css, open_tab, wait }
import ./hand { click_slowly, open_for }
import ./player {
  drawn_marks, drawn_pencil, enter_marks, open_job, open_repair, pass_survey, reload,
  right_marks_on, save_elsewhere, saved_ledger, square, try_corner,
}
import ./rules/samples { extra, marks_of }

with test_tabs

test "a mark in a tab that's behind doesn't rub out another tab's marks" {
  tab = open_job("1")
  save_elsewhere(tab, "1", Work { marks: marks_of("###. .... ____ ____") }, is_heard: false)
  tab.press_in(square(15), "f")
  expect drawn_marks(tab).starts_with("###. ....")
  tab.press_in(square(15), "f")
  expect drawn_marks(tab) == "###. .... ____ ___?"
}

test "a check costs no star for a grid that the player hasn't seen" {
  tab = open_job("6")
  enter_marks(tab, right_marks_on("6"))
  save_elsewhere(tab, "6", Work {}, is_heard: false)
  tab.click("Check my marks")
  expect not saved_ledger(tab).jobs["6"].has_failed_check
}

test "a repair isn't saved into a job that another tab has started over" {
  tab = open_repair("6")
  save_elsewhere(tab, "6", Work {}, is_heard: false)
  try_corner(tab, 3)
  expect saved_ledger(tab).jobs["6"].repairs == []
}

fn expect_press_to_spare(tab: BrowserTab, control: Str, newer: Work) {
  save_elsewhere(tab, "6", newer, is_heard: false)
  tab.press_in(control, "enter")
  expect saved_ledger(tab).jobs["6"] == newer
}

test "whatever is pressed in a survey that's behind, the tab only catches up" {
  tab = open_job("6")
  enter_marks(tab, "#_.")
  tab.click("Undo")
  control =
    each(square(9), "Undo", "Redo", "Wipe", "Flag the rest", "Hint", "Rub it out", "Check my marks")
  if control == "Rub it out" { tab.click("Hint") }
  if control == "Check my marks" { tab.click("Flag the rest") }

  // The other tab may have changed the marks, or only lost a star.
  marks = each("_##. ____ ____ ___?", drawn_marks(tab))
  expect_press_to_spare(tab, control, Work { marks: marks_of(marks), has_failed_check: true })
  expect drawn_marks(tab) == marks
  if control != "Rub it out" { expect tab.count(css("#remark .slip")) == 0 }
}

test "a repair that's behind gives no hint, verdict or receipt that wasn't saved" {
  tab = open_repair("6")
  for step in ["Corner", "Place at rows 2–3, columns 1–2", "Number {each(2, 3)}"] {
    tab.click(step)
  }

  control = each("Hint", "Test the repair")
  newer = Work {
    marks: marks_of(right_marks_on("6")),
    is_surveyed: true,
    repairs: [extra("o10=1")],
  }

  expect_press_to_spare(tab, control, newer)
  expect tab.count(css("#verdict .slip, .receipt")) == 0

  tab.press_in(control, "enter")
  expect tab.count(css("#verdict .slip, .receipt")) == 1
}

test "a tab that can't save isn't taken for one that's behind" {
  tab = open_job("6")
  tab.press_in(square(0), "s")
  tab.set_storage_full(true)
  pass_survey(tab, "6")
  try_corner(tab, 2)
  tab.set_storage_full(false)
  try_corner(tab, 3)
  expect saved_ledger(tab).jobs["6"].stars() == 2
}

// Two browsers play the same game, and in one of them other work is saved after every press.
test "work on another job makes no difference to this one, at any point of a survey" {
  (alone, disturbed) = (open_tab("/?job=6", browser: "alone"), open_job("6"))
  is_heard = each(true, false)
  game = [
    square(0), "Check my marks", "Hint", "Rub it out", "Undo", "Redo", "Flag the rest",
    "Check my marks", "Wipe", "Undo", "Undo",
  ]
  for turn, control in game {
    for tab in [alone, disturbed] { tab.press_in(control, "enter") }
    save_elsewhere(disturbed, "apprentice-{turn}", Work { has_had_help: true }, is_heard: is_heard)
    wait(1s)
    expect disturbed.screen() == alone.screen()
  }

  expect saved_ledger(disturbed).jobs.size == game.size + 1
}

test "saved work that can't be read doesn't stop play" {
  tab = open_job("1")
  tab.store(
    :local,
    "repair-shop",
    each("nonsense", `{"jobs":{"1":{"marks":["shaded"],"is_surveyed":true}}}`),
  )
  tab.visit("/")
  tab.click("Open job 1")
  wait(1s)
  tab.press_in(square(3), "c")
  expect drawn_marks(tab) == "___. ____ ____ ____"
}

test "work from before there was paper loads as it was" {
  tab = open_job("6")
  marks = marks_of("#.?_ ____ ____ ____").map(mark => `"` + mark.name + `"`).join(",")
  old_text = `{"jobs":{"6":{"marks":[M],"is_surveyed":false,"repairs":[],"has_failed_check":true,"has_failed_repair":false,"has_had_help":false}}}`
  tab.store(:local, "repair-shop", old_text.replace("M", marks))
  reload(tab)
  expect drawn_marks(tab) == "#.?_ ____ ____ ____" and tab.is_visible("Trace")
  tab.click("Trace")
  expect saved_ledger(tab).jobs["6"].has_failed_check
}

test "one job that can't be read doesn't cost the others their work" {
  tab = open_repair("6")
  try_corner(tab, 3)
  whole = json.encode(saved_ledger(tab))
  tab.store(:local, "repair-shop", whole.replace(`"jobs":{`, `"jobs":{"2":{"marks":["pencil"]},`))
  tab.visit("/")
  expect tab.texts(css(".invitation span")) == ["1 of 18 mended · 3 of 54 stars"]
}

test "however a job is damaged, the next save keeps the others, and a copy of the old text" {
  set_time_limit(120s)
  done = Work {
    marks: marks_of(right_marks_on("6")),
    is_surveyed: true,
    repairs: [extra("o10=3")],
    has_had_help: true,
  }

  sound = json.encode(done)
  (part, damage) = each(
    (`"shaded"`, `"pencil"`),
    (`"corner"`, `"knight"`),
    (`"row":1`, `"row":6`),
    (`"count":3`, `"count":-1`),
    (`,"count":3`, ""),
    ("true", "1"),
    (sound[..], "null"),
    (sound[..], "[]"),
  )

  text =
    `{"jobs":{"6":A,"2":B,"3":A}}`.replace("A", sound).replace("B", sound.replace(part, damage))
  expect json.try_decode<Ledger>(text) is none
  tab = open_job("1")
  tab.store(:local, "repair-shop", text)
  tab.press_in(square(0), "s")
  spared = saved_ledger(tab).jobs
  expect spared.keys() == ["6", "3", "1"]
  expect spared["6"] == done and spared["3"] == done
  expect tab.stored(:local, "repair-shop.replaced") == text
}

const unmarked = "____ ____ ____ ____"
const one_mark = "#___ ____ ____ ____"

// Orders 1 and 6 get `one_mark`, and order 6 gets pencil on square 5. Then the saved text is edited
// and order 6 is reloaded. This also gives the edited text.
fn open_edited(edited: fn(Str) -> Text) -> (BrowserTab, Text) {
  tab = open_for(:mouse, 1280, 800, "1")
  click_slowly(tab, [square(0), "All jobs", css(".order[href='?job=6']")])
  click_slowly(tab, [square(0), "Trace", square(5)])
  sound = tab.stored(:local, "repair-shop") else panic("nothing was saved")
  text = edited(sound)
  expect text != sound
  tab.store(:local, "repair-shop", text, is_heard: false)
  reload(tab)
  (tab, text)
}

fn go_to_order_1(tab: BrowserTab) {
  click_slowly(tab, ["All jobs", css(".order[href='?job=1']")])
}

test "saved pencil that's past the last square is dropped, and the marks stay" {
  set_time_limit(120s)
  (tab, _) = open_edited(sound => sound.replace(`"square":5`, `"square":16`))
  expect drawn_marks(tab) == one_mark and drawn_pencil(tab) == unmarked
  go_to_order_1(tab)
  expect drawn_marks(tab) == one_mark
}

test "saved pencil on a negative square costs its own job, and the old text is set aside" {
  set_time_limit(120s)
  (tab, text) = open_edited(sound => sound.replace(`"square":5`, `"square":-1`))
  expect drawn_marks(tab) == unmarked and tab.count(css(".tracing")) == 0
  go_to_order_1(tab)
  expect drawn_marks(tab) == one_mark
  tab.click(square(1))
  expect tab.stored(:local, "repair-shop.replaced") == text
}

test "saved text that's cut short costs every job, and is set aside" {
  set_time_limit(120s)
  (tab, text) = open_edited(sound => sound[..sound.size - 1])
  expect drawn_marks(tab) == unmarked and tab.count(css(".tracing")) == 0
  go_to_order_1(tab)
  expect drawn_marks(tab) == unmarked
  tab.click(square(1))
  expect tab.stored(:local, "repair-shop.unread") == text
}
