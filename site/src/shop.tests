import test_tabs { BrowserTab, css, open_blank_tab, open_tab, wait }
import ./player {
  drawn_marks, enter_marks, open_job, open_repair, press_at, reload, right_marks_on, save_elsewhere,
  square, try_corner,
}
import ./rules/jobs { Ticket }
import ./rules/samples { extra, marks_of }
import ./rules/tracing { Paper, Pencilled }

with test_tabs

test "each shelf has its six orders" {
  tab = open_tab("/")
  expect tab.texts(css(".shelf h2")) == ["Apprentice", "Journeyman", "Master"]
  expect tab.texts(css("[aria-label=Journeyman] .eyebrow")) == List.filled_by(6, i => "No. {i + 7}")
}

test "an order's card has each clue in its place" {
  tab = open_tab("/")
  card = "a[href='?job=1']"
  expect tab.texts(css("{card} .printed")) == ["3", "0", "2", "1", "1", "2", "1", "2", "1"]
  for (name, position) in [
    ("row clue 2 at row 3", "-36 250"),
    ("column clue 1 at column 3", "250 -36"),
    ("corner clue 2 at rows 1–2, columns 2–3", "200 100"),
    ("cross clue 2 at row 1, column 3", "250 50"),
  ] {
    expect tab.attribute(css("{card} [aria-label='{name}']"), "transform")
      == "translate({position})"
  }
}

test "the shelves show what's mended and what's begun" {
  tab = open_repair("6")
  try_corner(tab, 2)
  try_corner(tab, 3)
  tab.click("Next job")
  wait(1s)
  expect tab.texts(css("h1")) == ["The Ferry Magazine"]
  tab.press_in(square(1), "s")
  tab.click("The Puzzle Repair Shop")
  expect tab.count(css(".stamp")) == 1
  expect tab.is_visible("1 of 18 mended · 2 of 54 stars") and tab.is_visible("Open job 1")
  expect tab.name_of(css("[href='?job=6'] .stars")) == "2 of 3 stars"
  expect tab.texts(css(".order:has(.aside) h3")) == ["The Ferry Magazine"]
  expect drawn_marks(tab, within: "[href='?job=7']", side: 5) == "_#___ _____ _____ _____ _____"
}

test "the shop's invitation passes over an order that's mended" {
  tab = open_repair("1")
  for step in ["Column", "Place at column 4", "Number 1", "Test the repair", "All jobs"] {
    tab.click(step)
  }

  expect tab.is_visible("Open job 2")
}

// Every answer has three in its first row, so that clue mends nothing.
test "a saved repair that doesn't hold earns no stamp, and its order isn't passed over" {
  tab = open_tab("/")
  marks = marks_of(right_marks_on("1"))
  save_elsewhere(tab, "1", Work { marks, is_surveyed: true, repairs: [extra("r00=3")] })
  expect tab.texts(css("[href='?job=1'] :is(.stamp, .aside)")) == ["Begun"]
  expect tab.texts(css(".invitation")) == ["Open job 1"]
}

test "the shelves agree with the bench, whatever is saved" {
  set_time_limit(120s)
  done = Work {
    marks: marks_of(each(right_marks_on("1"), "###. .... ##.. ??.#", "#")),
    is_surveyed: each(true, false),
    // These are a repair, a clue that leaves every answer, and one that's not in the tray.
    repairs: each("", "c03=1", "r00=3", "+33=1").words().list().map(extra),
    has_had_help: true,
  }

  tab = open_job("1")
  save_elsewhere(tab, "1", done)
  reload(tab)
  (receipts, stars) = (tab.count(css(".receipt")), tab.count(css(".star.earned")))
  marks = if tab.count(css(".pad")) == 1 { drawn_marks(tab) } else { right_marks_on("1") }

  tab.click("All jobs")
  expect (tab.count(css(".stamp")), tab.count(css(".star.earned"))) == (receipts, stars)
  expect drawn_marks(tab, within: "[href='?job=1']") == marks
  expect tab.is_visible("Begun") == (receipts == 0 and marks.has('#'))
  expect tab.texts(css(".invitation > *")).join(", ")
    == if receipts == 1 { "Open job 2, 1 of 18 mended · 2 of 54 stars" } else { "Open job 1" }
}

test "a walk-in can be left, found again and mended" {
  tab = open_tab("/")
  tab.click("Take a walk-in: Journeyman")
  wait(1s)
  clues = tab.texts(css(".pad .printed"))
  tab.press_in(square(24), "f")
  tab.back()
  tab.click(css("[aria-label=Journeyman] header a"))
  wait(1s)
  expect tab.texts(css(".pad .printed")) == clues
  expect tab.name_of(square(24)) == "row 5, column 5: flagged"

  while tab.count(css(".punches [aria-pressed=true]")) == 0 {
    tab.click("Hint")
    if tab.count(css(".hint > button")) == 1 { tab.click(css(".hint > button")) }
  }

  tab.click("Test the repair")
  expect tab.is_visible("Take a walk-in")
}

test "a walk-in can still be found after another of its grade has been begun" {
  for id in ["apprentice-10001", "apprentice-10002"] { open_job(id).press_in(square(0), "s") }
  tab = open_tab("/")
  expect tab.texts(css(".shelf header a")) == ["Finish walk-in 10001", "Finish walk-in 10002"]
  tab.click("Finish walk-in 10001")
  wait(1s)
  expect tab.texts(css("h1")) == ["Walk-in 10001"]
}

// Goes to the shop and back.
fn links_on_shelves(tab: BrowserTab) -> List<Text> {
  tab.click("All jobs")
  links = tab.texts(css(".shelf header a"))
  tab.back()
  wait(1s)
  links
}

test "a walk-in is on its shelf while it has pencil or a kept answer, but not for bare paper" {
  set_time_limit(120s)
  tab = open_job("apprentice-12345")
  tab.click("Trace")
  expect links_on_shelves(tab) == []
  enter_marks(tab, ".")
  expect links_on_shelves(tab) == ["Finish walk-in 12345"]
  tab.click("Lift")
  expect links_on_shelves(tab) == []

  tab.click("Trace")
  enter_marks(tab, ".#.. .... ..## .##.")
  for button in ["Keep this answer", "Lift"] { tab.click(button) }
  expect links_on_shelves(tab) == ["Finish walk-in 12345"]
  enter_marks(tab, "#")
  for button in ["Wipe", "All jobs"] { tab.click(button) }
  reload(tab)
  tab.click("Finish walk-in 12345")
  wait(1s)
  expect tab.count(css(".kept li")) == 1
}

test "pencil begins a job, but isn't drawn on its card" {
  (id, notice) = each(("apprentice-10001", "Finish walk-in 10001"), ("6", "Begun"))
  tab = open_job(id)
  tab.click("Trace")
  press_at(tab, "s", [(1, 1)])
  tab.click("All jobs")
  expect tab.texts(css(".shelf header a, .order .aside")) == [notice]
  expect tab.count(css(".tracing")) == 0
  expect drawn_marks(tab, within: "[href='?job=6']") == "____ ____ ____ ____"
}

type Headway = wiped | bare_paper | begun | pencilled | kept | surveyed | mended

// The shelves don't set a walk-in's board, so any marks and any repair will do.
table work_at(headway: Headway) -> Work {
  :wiped      => Work { marks: marks_of("__") }
  :bare_paper => Work { marks: marks_of("__"), paper: Paper {} }
  :pencilled  => Work { paper: Paper { pencil: [Pencilled { square: 0, is_shaded: false }] } }
  :kept       => Work { marks: marks_of("__"), kept: [[true, false]] }
  :begun      => Work { marks: marks_of("_#") }
  :surveyed   => Work { marks: marks_of("?#"), is_surveyed: true }
  :mended     => Work { marks: marks_of("?#"), is_surveyed: true, repairs: [extra("r00=1")] }
}

test "each shelf links to just those of its walk-ins that have work to finish" (
  walk_ins: [(Grade, Headway); 8],
) {
  set_time_limit(240s)
  tab = open_blank_tab()
  var expected = List<Ticket>()
  for number, (grade, headway) in walk_ins {
    ticket = Ticket { grade, number }
    save_elsewhere(tab, ticket.id(), work_at(headway))
    if headway is :begun | :pencilled | :kept | :surveyed { expected.push(ticket) }
  }

  tab.visit("/")
  for grade in Grade.all {
    expect tab.texts(css("[aria-label={grade.title}] header a"))
      == expected.filter(it => it.grade == grade).map(it => "Finish walk-in {it.number}")
  }
}

test "an address that names no job leads back to the shop" {
  tab = open_job("19")
  expect tab.is_visible("We have no such job.")
  tab.click("Back to the shop")
  expect tab.count(css(".order")) == 18
}
