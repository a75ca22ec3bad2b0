import test_tabs { BrowserTab, css, wait }
import ../hand { click_slowly, open_for }
import ../player {
  clues_that_are, drawn_area, drawn_marks, drawn_pencil, enter_marks, open_job, pass_survey,
  press_at, reach_and_press, reload, save_elsewhere, saved_ledger, square, try_corner,
}
import ../rules/clue { Shading }
import ../rules/samples { marks_of }
import ../rules/tracing { Paper }
import ../rules/work { Work }

with test_tabs

const begun = "?##. _.## #_._ ._._"

// Order 6's answers are written out in player.tests.
const answer_a = ".##. #.## #..# .#.."
const answer_c = "###. ..## #..# .#.."

fn shading_of(text: Str) -> Shading { marks_of(text).map(mark => mark == :shaded) }

// Reads the kept answers that are drawn, in the notation of `drawn_marks`.
fn drawn_kept(tab: BrowserTab) -> List<Text> {
  numbers = tab.texts(css(".kept li"))
  expect numbers == List.filled_by(numbers.size, i => "{i + 1}")
  numbers.map(number => {
    shaded = drawn_area(tab, ".kept li:nth-child({number}) .ink")
    symbols: List<Text> = List.filled_by(16, at => if shaded.has(at) { "#" } else { "." })
    symbols.chunks(4).map(row => row.join("")).join(" ")
  })
}

// The squares that have the sign, which are the same for the eye and for a screen reader.
fn signed(tab: BrowserTab) -> List<Int> {
  told = List
    .filled_by(16, at => Int(at))
    .filter(at => tab.name_of(square(at)).ends_with(", goes both ways"))
  expect tab.count(css(".both-ways")) == told.size
  for at in told {
    expect tab.count(
      css(".both-ways[transform='translate({at % 4 * 100 + 50} {at / 4 * 100 + 88})']")
    ) == 1
  }

  told
}

fn open_with_a_pencilled() -> BrowserTab {
  tab = open_job("6")
  enter_marks(tab, begun)
  tab.click("Trace")
  press_at(tab, "c", [(1, 1), (3, 2), (4, 4)])
  press_at(tab, "s", [(2, 1), (3, 4), (4, 2)])
  tab
}

// The paper is lifted, and A and C are kept, in that order.
fn open_with_two_kept() -> BrowserTab {
  tab = open_with_a_pencilled()
  tab.click("Keep this answer")
  press_at(tab, "s", [(1, 1)])
  press_at(tab, "c", [(2, 1)])
  for button in ["Keep this answer", "Lift"] { tab.click(button) }
  tab
}

test "an answer is kept once, and the paper stays down to be altered into another" {
  tab = open_with_a_pencilled()
  tab.click("Keep this answer")
  expect drawn_kept(tab) == [answer_a] and tab.is_visible("Kept as sheet 1.")
  expect signed(tab) == []
  tab.click("Keep this answer")
  expect drawn_kept(tab) == [answer_a] and tab.is_visible("That's sheet 1 already.")

  press_at(tab, "s", [(1, 1)])
  expect clues_that_are(tab, "broken")
    == ["column clue 2 at column 1", "corner clue 2 at rows 1–2, columns 1–2"]
  expect not tab.is_visible("Keep this answer") and not tab.is_visible("That's sheet 1 already.")
  press_at(tab, "c", [(2, 1)])
  tab.click("Keep this answer")
  expect drawn_kept(tab) == [answer_a, answer_c] and tab.is_visible("Kept as sheet 2.")

  for button in ["Undo", "Undo", "Keep this answer"] { tab.click(button) }
  expect tab.is_visible("That's sheet 1 already.")
  tab.click("Lift")
  expect drawn_marks(tab) == begun and drawn_kept(tab) == [answer_a, answer_c]
  expect signed(tab) == [0, 4]
}

test "an answer can only be kept while the paper is down and every square has a color" {
  tab = open_job("6")
  enter_marks(tab, answer_c)
  expect not tab.is_visible("Keep this answer")
  tab.click("Trace")
  expect tab.is_visible("Keep this answer")

  tab.click("Lift")
  press_at(tab, each("f", "delete"), [(1, 4)])
  tab.click("Trace")
  expect not tab.is_visible("Keep this answer")
  press_at(tab, "c", [(1, 4)])
  tab.click("Keep this answer")
  expect tab.name_of(css(".kept [role=img]")).starts_with(
    "Sheet 1 shades row 1, column 1; row 1, column 2; row 1, column 3; row 2, column 3;"
  )
}

test "a saved answer is dropped if it's a repeat, breaks a clue or is for another grid" {
  tab = open_with_two_kept()
  edited = [answer_a[..], answer_a, "###. #.## #..# .#..", "{answer_c} ........."].map(shading_of)
  save_elsewhere(tab, "6", Work { ..saved_ledger(tab).jobs["6"], kept: edited }, is_heard: false)
  reload(tab)
  expect drawn_kept(tab) == [answer_a] and drawn_marks(tab) == begun
  expect signed(tab) == [] and not tab.is_visible("Flag what differs")
}

test "two tabs share their kept answers, and one that's behind keeps nothing" {
  tab = open_with_a_pencilled()
  newer = Work { ..saved_ledger(tab).jobs["6"], kept: [shading_of(answer_c)] }
  save_elsewhere(tab, "6", newer, is_heard: false)
  tab.click("Keep this answer")
  expect saved_ledger(tab).jobs["6"] == newer and tab.is_visible("Every clue is met.")

  other = open_job("6")
  tab.click("Keep this answer")
  wait(1s)
  other.click("Keep this answer")
  expect drawn_kept(other) == [answer_c, answer_a] and other.is_visible("That's sheet 2 already.")
}

test "what differs can be flagged, as one step to undo, and the kept answers outlast the marks" {
  tab = open_with_two_kept()
  press_at(tab, "s", [(1, 1)])
  expect signed(tab) == [0, 4]
  tab.click("Flag what differs")
  expect drawn_marks(tab) == "?##. ?.## #_._ ._._"
  tab.click("Undo")
  expect drawn_marks(tab) == "###. _.## #_._ ._._"

  tab.click("Wipe")
  reload(tab)
  expect drawn_marks(tab) == "____ ____ ____ ____"
  expect drawn_kept(tab) == [answer_a, answer_c] and signed(tab) == [0, 4]
  tab.click("Trace")
  expect signed(tab) == [0, 4] and not tab.is_visible("Flag what differs")
}

test "keeping the last answer says no more than keeping any other" {
  tab = open_with_two_kept()
  tab.click("Trace")
  for (number, answer) in [(3, "###. ..## ##.. ...#"), (4, ".##. #.## ##.. ...#")] {
    enter_marks(tab, answer)
    tab.click("Keep this answer")
    expect tab.texts(css(".tools p"))
      == ["Kept as sheet {number}.", "shows where your sheets differ."]
  }

  expect signed(tab) == [0, 4, 9, 11, 13, 15] and tab.count(css("[data-answer]")) == 0
  for button in ["Lift", "Check my marks"] { tab.click(button) }
  expect tab.is_visible("Mark every square first. You have 5 to go.")
}

test "the light table shows which answers were kept, and starting over removes them" {
  tab = open_with_two_kept()
  tab.click("Wipe")
  reload(tab)
  pass_survey(tab, "6")
  expect tab.texts(css(".rack .caption")) == ["A", "B", "C", "D"]
  expect tab.texts(css(".rack button:has(.kept-tag) .caption")) == ["A", "C"]
  expect tab.name_of(css(".rack button[data-answer=C]")).ends_with("Kept")

  try_corner(tab, 1)
  expect tab.count(css(".star.earned")) == 3 and tab.count(css(".kept-tag")) == 2
  for button in ["Start over", "Rub it all out"] { tab.click(button) }
  expect tab.count(css(".tracing, .kept")) == 0 and signed(tab) == []
}

fn put_back_button(number: Int) -> Text { "Put sheet {number} on the paper" }

// The marks and the pencil together, in the notation of `drawn_marks`.
fn drawn_colors(tab: BrowserTab) -> Text {
  (marks, pencil) = (drawn_marks(tab), drawn_pencil(tab).replace("S", "#").replace("C", "."))
  List
    .filled_by(
      marks.size,
      at => Text(if pencil[at] == '_' { marks[at..at + 1] } else { pencil[at..at + 1] }),
    )
    .join("")
}

// The number of the kept answer that's said to be on the paper, which is the same for the eye and
// for a screen reader.
fn named_number(tab: BrowserTab) -> Int? {
  heard = tab.texts(css(".kept [role=status]")).join("")
  seen = tab.texts(css(".paper-note p")).join("")
  number = tab.texts(css(".kept [aria-current=true]")).join("").to_int()
  if number is some(named) {
    expect heard == "Sheet {named} is on the paper."
    expect seen == heard or seen == "That's sheet {named} already."
  } else {
    expect heard == "" and not seen.contains("is on the paper")
  }

  number
}

const pencilled_a = "C___ #___ _._# _#_."
const pencilled_c = "S___ .___ _._# _#_."

test "pressing a kept answer lays the paper and pencils it, which isn't a step to undo" {
  tab = open_with_two_kept()
  before = saved_ledger(tab).jobs["6"]
  expect tab.count(css(".kept [role=status]")) == 1 and named_number(tab) is none
  tab.click(put_back_button(1))
  expect tab.is_visible("Sheet 1 is on the paper.")
  for button in ["Undo", "Keep this answer", put_back_button(1)] {
    expect (drawn_marks(tab), drawn_pencil(tab)) == (begun, pencilled_a)
    expect clues_that_are(tab, "met").size == tab.count(css(".pad .printed"))
    expect named_number(tab) == 1 and drawn_kept(tab) == [answer_a, answer_c]
    tab.click(button)
  }

  expect tab.texts(css(".paper-note p")) == ["Sheet 1 is on the paper."]
  tab.click("Lift")
  expect named_number(tab) is none and saved_ledger(tab).jobs["6"] == before
}

test "a kept answer can be altered into another, and putting one back over that is one step to undo" {
  tab = open_with_two_kept()
  tab.click(put_back_button(1))
  press_at(tab, "s", [(3, 2), (4, 4)])
  press_at(tab, "c", [(3, 4), (4, 2)])
  expect named_number(tab) is none and tab.is_visible("Every clue is met.")
  tab.click("Keep this answer")
  expect tab.is_visible("Kept as sheet 3.") and signed(tab) == [0, 4, 9, 11, 13, 15]

  tab.click(put_back_button(2))
  expect drawn_colors(tab) == answer_c and named_number(tab) == 2
  tab.click("Undo")
  expect drawn_colors(tab) == ".##. #.## ##.. ...#" and named_number(tab) is none
  tab.click("Redo")
  expect drawn_colors(tab) == answer_c and named_number(tab) is none
}

test "a kept answer replaces the pencil and the supposition, and Undo brings them back" {
  tab = open_with_two_kept()
  tab.click("Trace")
  press_at(tab, "s", [(4, 4)])
  tab.click(put_back_button(2))
  expect drawn_pencil(tab) == pencilled_c
  tab.click("Undo")
  expect drawn_pencil(tab) == "____ ____ ____ ___S"
}

test "a kept answer that's showing already is only named, and leaves Undo and Redo as they were" {
  tab = open_with_two_kept()
  tab.click("Trace")
  press_at(tab, "c", [(4, 4), (3, 2), (1, 1)])
  press_at(tab, "s", [(2, 1), (3, 4), (4, 2)])
  has_wiped = each(false, true)
  if has_wiped {
    for button in ["Wipe", "Undo"] { tab.click(button) }
  }

  expect named_number(tab) is none
  tab.click(put_back_button(1))
  expect named_number(tab) == 1 and drawn_pencil(tab) == ".___ #___ _._# _#_C"
  expect tab.attribute("Redo", "aria-disabled") == "{not has_wiped}"
  tab.click("Undo")
  expect drawn_pencil(tab) == ".___ #___ _._# ___C"
}

test "a kept answer is put back by keys alone, closes a hint, and is saved as any pencil is" {
  tab = open_with_two_kept()
  for button in ["Wipe", "Hint"] { tab.click(button) }
  expect tab.count(css(".hint")) == 1
  reach_and_press(tab, put_back_button(2), key: each("enter", "space"))
  expect tab.count(css(".hint, .ring")) == 0 and tab.is_focused(put_back_button(2))
  expect drawn_pencil(tab) == "S##. ..## #..# .#.." and named_number(tab) == 2

  reload(tab)
  expect drawn_pencil(tab) == "S##. ..## #..# .#.." and named_number(tab) is none
  expect drawn_kept(tab) == [answer_a, answer_c] and signed(tab) == [0, 4]
}

test "a kept answer is named until the pencil changes, and not again when it's changed back" {
  tab = open_with_two_kept()
  tab.click(put_back_button(1))
  for (number, key) in [(0, "c"), (0, "f"), (1, "c"), (0, "n"), (0, "2"), (0, "ctrl+shift+z")] {
    tab.press_in(square(number), key)
  }

  expect named_number(tab) == 1
  tab.press_in(each(square(4), "Wipe"), "enter")
  expect named_number(tab) is none
  tab.click("Undo")
  expect drawn_pencil(tab) == pencilled_a and named_number(tab) is none
}

test "a note and a gold answer outlast a button that has nothing to do" {
  tab = open_for(:mouse, 1280, 800, "6")
  click_slowly(tab, ["Trace"])
  enter_marks(tab, answer_a)
  click_slowly(tab, ["Keep this answer", "Lift"])
  for button in ["Check my marks", "Wipe", "Undo"] {
    click_slowly(tab, [button])
    expect tab.texts(css("#remark p")) == ["Mark every square first. You have 16 to go."]
  }

  click_slowly(tab, [put_back_button(1)])
  expect tab.count(css("#remark p")) == 0
  expect tab.texts(css(".paper-note p")) == ["Sheet 1 is on the paper."]
  click_slowly(tab, ["Keep this answer", "Undo"])
  expect tab.texts(css(".paper-note p")) == ["That's sheet 1 already."] and named_number(tab) == 1
  click_slowly(tab, ["Wipe"])
  expect named_number(tab) is none
  expect tab.texts(css(".paper-note p"))
    == ["The tracing paper is down. The first square that you pencil is your supposition."]
}

test "a kept answer is refused where a mark has the other color, and the rest stays as it was" {
  tab = open_with_two_kept()
  press_at(tab, "s", [(1, 1)])
  is_down = each(false, true)
  if is_down { tab.click(put_back_button(2)) }
  before = saved_ledger(tab).jobs["6"]
  tab.click(put_back_button(1))
  expect tab.texts(css("#remark .clash")) == [
    "Sheet 1 can't be put back, since pencil can't cover a mark. Your marks have the other color at row 1, column 1.",
  ]
  expect saved_ledger(tab).jobs["6"] == before and before.is_tracing() == is_down
  expect named_number(tab) == if is_down { some(2) } else { none }

  if is_down { tab.click("Lift") }
  for button in ["Flag what differs", put_back_button(1)] { tab.click(button) }
  expect drawn_colors(tab) == answer_a and named_number(tab) == 1 and tab.count(css(".clash")) == 0
}

test "a refusal names three squares, and counts the rest" {
  tab = open_with_two_kept()
  enter_marks(tab, "#..# .")
  for (number, ending) in [(2, "row 1, column 4."), (1, "row 1, column 3; and 2 more squares.")] {
    tab.click(put_back_button(number))
    expect tab.texts(css(".clash")).join("").ends_with(ending)
  }
}

test "a kept answer that's pressed in a tab that's behind only brings it up to date" {
  tab = open_with_two_kept()
  if each(false, true) { tab.click(put_back_button(1)) }
  seen = saved_ledger(tab).jobs["6"]
  newer = Work { ..seen, marks: marks_of(answer_a), paper: Paper {}, kept: seen.kept[..each(1, 2)] }
  save_elsewhere(tab, "6", newer, is_heard: false)
  tab.click(put_back_button(each(1, 2)))
  expect saved_ledger(tab).jobs["6"] == newer and drawn_marks(tab) == answer_a
  expect named_number(tab) is none and tab.count(css(".clash")) == 0
  expect tab.attribute("Undo", "aria-disabled") == "true"
}

test "a kept answer is no longer named once another tab has changed the pencil" {
  first = open_with_two_kept()
  first.click(put_back_button(1))
  second = open_job("6")
  second.click(put_back_button(2))
  wait(1s)
  expect drawn_pencil(first) == pencilled_c
  expect named_number(first) is none and named_number(second) == 2
}
