import test_tabs { BrowserTab, css, wait }
import ../hand { click_slowly, open_for }
import ../player {
  clues_that_are, drawn_area, drawn_marks, drawn_pencil, enter_marks, open_job, open_third_hint,
  press_at, reach_and_press, reload, save_elsewhere, saved_ledger, square,
}
import ../rules/samples { marks_of }
import ../rules/survey { Mark }
import ../rules/tracing { Paper, Pencilled }
import ../rules/work { Star, Work }

with test_tabs

const nothing = "____ ____ ____ ____"

fn open_traced(marks: Str) -> BrowserTab {
  tab = open_job("6")
  enter_marks(tab, marks)
  tab.click("Trace")
  tab
}

test "marks show through the paper and can't be changed, and Lift throws the pencil away" {
  tab = open_traced("____ ____ ____ ##__")
  expect clues_that_are(tab, "broken") == ["row clue 1 at row 4", "cross clue 1 at row 4, column 2"]
  press_at(tab, "s", [(1, 1)])
  expect not tab.is_visible("Rule it out")
  for key in ["c", "delete", "enter", "f"] { press_at(tab, key, [(4, 1)]) }
  tab.click(square(12))
  tab.right_click(square(12))
  press_at(tab, "f", [(1, 1), (2, 2)])
  expect (drawn_marks(tab), drawn_pencil(tab)) == ("____ ____ ____ ##__", "S___ ____ ____ ____")

  tab.click("Lift")
  expect drawn_marks(tab) == "____ ____ ____ ##__" and tab.count(css(".tracing")) == 0
  tab.click("Trace")
  expect drawn_pencil(tab) == nothing and tab.count(css(".tracing")) == 1
  tab.click("Undo")
  expect (drawn_marks(tab), drawn_pencil(tab)) == ("____ ____ ____ ##__", nothing)
}

test "the pens pencil, a second touch rubs out, and a screen reader tells pencil from a mark" {
  tab = open_traced("?#__")
  for number in [3, 0, 2, 3] { tab.click(square(number)) }
  tab.right_click(square(4))
  tab.right_click(square(0))
  expect drawn_pencil(tab) == "C_#_ .___ ____ ____"
  expect [0, 1, 2, 3].map(number => tab.name_of(square(number))) == [
    "row 1, column 1: flagged, pencilled clear, your supposition",
    "row 1, column 2: shaded",
    "row 1, column 3: pencilled shaded",
    "row 1, column 4: unmarked",
  ]
  expect tab.is_visible("You're supposing that row 1, column 1 is clear.")
}

test "a drag pencils over flags, spares marks and other pencil, and is one step to undo" {
  tab = open_traced("_?._ #___")
  press_at(tab, "c", [(2, 3), (3, 2)])
  for row in 0..3 { tab.drag(square(row * 4), square(row * 4 + 3)) }
  expect drawn_pencil(tab) == "##_# __C_ #.## ____"
  tab.click("Undo")
  expect drawn_pencil(tab) == "##_# __C_ _.__ ____"
}

test "a drag ends when the paper is laid or lifted" {
  set_time_limit(120s)
  (tab, other) = (open_job("6"), open_job("6"))
  began_in_pencil = each(true, false)
  if began_in_pencil { tab.press("t") }
  tab.hover(square(0))
  tab.pointer_down()
  if each(true, false) { tab.press("t") } else { other.press("t") }
  wait(1s)
  tab.point_at(square(2), 20.0, 20.0)
  tab.pointer_up()
  expect drawn_marks(tab) == if began_in_pencil { nothing } else { "#___ ____ ____ ____" }
  expect drawn_pencil(tab) == nothing
}

// One quick move passes over several squares, and the first of them brings the tab up to date.
test "a pencil drag makes no marks when it finds that another tab has lifted the paper" {
  set_time_limit(120s)
  tab = open_traced("")
  tab.hover(square(0))
  tab.pointer_down()
  save_elsewhere(tab, "6", Work { marks: marks_of(nothing) }, is_heard: false)
  tab.point_at(square(3), 20.0, 20.0)
  tab.pointer_up()
  expect drawn_marks(tab) == nothing and tab.is_visible("Trace")
}

test "Undo, Redo and Wipe work on the pencil alone, and the marks' own steps wait under it" {
  tab = open_job("6")
  enter_marks(tab, "#.?")
  for key in ["ctrl+z", "t"] { tab.press(key) }
  expect ["Undo", "Redo"].all(button => tab.attribute(button, "aria-disabled") == "true")
  press_at(tab, "s", [(3, 3), (2, 2)])
  press_at(tab, "delete", [(3, 3)])
  for (button, pencil) in [
    ("Wipe", nothing),
    ("Undo", "____ _S__ ____ ____"),
    ("Undo", "____ _#__ __S_ ____"),
    ("Redo", "____ _S__ ____ ____"),
  ] {
    tab.click(button)
    expect (drawn_marks(tab), drawn_pencil(tab)) == ("#.__ ____ ____ ____", pencil)
  }

  for key in ["t", "ctrl+shift+z"] { tab.press(key) }
  expect drawn_marks(tab) == "#.?_ ____ ____ ____"
}

test "flagging, checking and hints wait until the paper is lifted" {
  tab = open_job("6")
  waiting = ["Flag the rest", "Hint", "Check my marks"]
  for button in ["Hint", "Flag", "Trace"] { tab.click(button) }
  expect not waiting.any(button => tab.is_visible(button)) and tab.count(css(".hint, .ring")) == 0
  tab.click(square(0))
  for key in ["2", "3"] { tab.press(key) }
  tab.click(square(1))
  expect drawn_pencil(tab) == "S.__ ____ ____ ____"
  tab.click("Lift")
  expect waiting.all(button => tab.is_visible(button))
}

test "the Shade pen stands in for the Flag pen, which is back in hand once the paper is lifted" {
  tab = open_for(:mouse, 1280, 800, "6")
  click_slowly(tab, ["Flag", "Trace", square(0)])
  expect drawn_pencil(tab) == "S___ ____ ____ ____"
  click_slowly(tab, ["Lift", square(0)])
  expect drawn_marks(tab) == "?___ ____ ____ ____"
}

test "clues go by marks and pencil together, and can still be looked at" {
  tab = open_traced("____ ____ ____ #.__")
  press_at(tab, "c", [(4, 3), (4, 4)])
  expect clues_that_are(tab, "met") == ["row clue 1 at row 4"]
  tab.press_in(square(12), "n")
  expect drawn_area(tab, ".pad .wash") == [12, 13, 14, 15]
  tab.click("Lift")
  expect clues_that_are(tab, "met") == []
}

test "the paper outlasts a reload, and another tab's Undo spares its pencil" {
  (first, second) = (open_traced("#"), open_job("6"))
  press_at(first, "c", [(3, 3)])
  wait(1s)
  press_at(second, "s", [(1, 2)])
  wait(1s)
  first.press("ctrl+z")
  reload(second)
  for tab in [first, second] { expect drawn_pencil(tab) == "_#__ ____ __C_ ____" }
}

test "whatever is pressed on paper that's behind, the tab only catches up" {
  set_time_limit(120s)
  tab = open_traced("#")
  press_at(tab, "s", [(4, 1), (4, 2), (2, 3)])
  tab.click("Undo")
  other_paper = Paper { pencil: [Pencilled { square: 15, is_shaded: false }] }
  newer = Work { marks: marks_of("#___ ____ ____ ____"), paper: each(none, some(other_paper)) }
  save_elsewhere(tab, "6", newer, is_heard: false)
  tab.press_in(each(square(9), "Undo", "Redo", "Wipe", "Lift", "Rule it out"), "enter")
  expect saved_ledger(tab).jobs["6"] == newer
  expect drawn_pencil(tab) == if newer.is_tracing() { "____ ____ ____ ___C" } else { nothing }
}

test "a supposition that breaks a clue can be ruled out, as one step to undo and for no star" {
  tab = open_job("18")
  press_at(tab, "s", [(2, 1), (4, 1), (6, 3)], side: 6)
  press_at(tab, "c", [(1, 3)], side: 6)
  tab.click("Trace")
  press_at(tab, "s", [(1, 2)], side: 6)
  expect clues_that_are(tab, "broken") == [] and not tab.is_visible("Rule it out")

  press_at(tab, "c", [(2, 3), (3, 4), (3, 6), (4, 5), (5, 4), (5, 6)], side: 6)
  press_at(tab, "s", [(3, 5), (4, 6), (5, 5)], side: 6)
  expect clues_that_are(tab, "met").sorted()
    == ["bishop clue 2 at row 4, column 5", "block clue 3 at row 4, column 6"]
  expect clues_that_are(tab, "broken") == ["column clue 1 at column 5"]

  tab.click("Rule it out")
  expect tab.count(css(".tracing")) == 0
  expect drawn_marks(tab, side: 6) == "_..___ #_____ ______ #_____ ______ __#___"
  tab.click("Undo")
  expect drawn_marks(tab, side: 6) == "__.___ #_____ ______ #_____ ______ __#___"
  tab.click("Undo")
  expect drawn_marks(tab, side: 6) == "______ #_____ ______ #_____ ______ __#___"
  done = saved_ledger(tab).jobs["18"]
  expect not Star.all.any(star => done.has_lost(star))
}

test "ruling out leaves nothing to redo, and neither Undo nor Redo brings the paper back" {
  tab = open_for(:mouse, 1280, 800, "6")
  click_slowly(tab, [square(1), "Undo", "Trace", square(12), square(13), "Rule it out"])
  expect drawn_marks(tab) == "____ ____ ____ .___"
  expect tab.attribute("Redo", "aria-disabled") == "true"
  click_slowly(tab, ["Undo"])
  expect drawn_marks(tab) == nothing and tab.count(css(".tracing")) == 0
  expect tab.attribute("Undo", "aria-disabled") == "true"
  click_slowly(tab, ["Redo"])
  expect drawn_marks(tab) == "____ ____ ____ .___" and tab.count(css(".tracing")) == 0
}

test "the paper says nothing of a wrong supposition, and trusts the player to rule one out" {
  tab = open_traced("")
  press_at(tab, "c", [(1, 2)])
  expect clues_that_are(tab, "broken") == [] and not tab.is_visible("Rule it out")
  expect tab.texts(css("[role=status] p, p[role=status]"))
    == ["You're supposing that row 1, column 2 is clear."]

  tab.click("Wipe")
  press_at(tab, "s", [(1, 1), (4, 1), (4, 2)])
  expect clues_that_are(tab, "broken") == ["row clue 1 at row 4", "cross clue 1 at row 4, column 2"]
  rubs_out_first = each(false, true)
  if rubs_out_first { press_at(tab, "delete", [(1, 1)]) }
  tab.click("Rule it out")
  expect drawn_marks(tab)
    == if rubs_out_first { "____ ____ ____ .___" } else { ".___ ____ ____ ____" }
  expect tab.count(css(".slip")) == 0
}

// Row 4 is broken by the marks throughout, and the Cross at (3,4) only by the pencil.
test "a clue that the marks break doesn't stop another from ruling out a flagged square" {
  tab = open_traced("____ ___? ____ ##__")
  press_at(tab, "c", [(2, 4), (3, 3)])
  expect not tab.is_visible("Rule it out")
  press_at(tab, "c", [(3, 4)])
  tab.click("Rule it out")
  expect drawn_marks(tab) == "____ ___# ____ ##__"
  tab.press("ctrl+z")
  expect drawn_marks(tab) == "____ ___? ____ ##__"
}

const traced_third_hint = "_S____ __.___ ___.#. ____.# ___.#. ______"

test "a hint's supposition can be traced and ruled out, even after a reload" {
  tab = open_third_hint()
  (words, before) = (tab.texts(css(".hint p")), saved_ledger(tab).jobs["18"])
  tab.click("Trace it")
  expect words.size == 1 and tab.texts(css(".hint p")) == words
  expect tab.texts(css(".hint > button")) == ["Rule it out"]
  expect tab.name_of(css(".hint [data-standing=broken]")) == "column clue 1 at column 5"
  if each(false, true) { reload(tab) }
  expect drawn_pencil(tab, side: 6) == traced_third_hint
  expect clues_that_are(tab, "broken") == ["column clue 1 at column 5"]

  tab.click("Rule it out")
  marks = "_..___ #_____ ______ #_____ ______ __#___"
  expect drawn_marks(tab, side: 6) == marks and tab.count(css(".hint, .tracing")) == 0
  expect saved_ledger(tab).jobs["18"] == Work { ..before, marks: marks_of(marks) }
}

test "a traced hint's words stay until the pencil changes or is lifted" {
  tab = open_third_hint()
  tab.click("Trace it")
  for (number, key) in [(1, "s"), (1, "f"), (6, "c"), (0, "delete"), (1, "n"), (1, "ctrl+z")] {
    tab.press_in(square(number), key)
  }

  expect tab.count(css(".hint")) == 1 and drawn_pencil(tab, side: 6) == traced_third_hint
  control = each(square(0), square(1), "Wipe", "Lift")
  tab.press_in(control, "enter")
  expect tab.count(css(".hint, .ring")) == 0
  expect tab.is_visible("Rule it out") == (control is not "Wipe" | "Lift")
}

test "only a supposition can be traced, and only while its square has no color" {
  other = open_job("6")
  other.click("Hint")
  expect other.texts(css(".hint > button")) == ["Mark it for me"]

  tab = open_third_hint()
  tab.press_in(square(1), "s")
  expect tab.texts(css(".hint > button")) == ["Mark it for me"]
  tab.press_in(square(1), "f")
  tab.click("Trace it")
  expect drawn_pencil(tab, side: 6) == traced_third_hint
}

test "a hint isn't traced in a tab that's behind" {
  tab = open_third_hint()
  newer = Work { marks: List.filled(36, Mark.blank), paper: each(none, some(Paper {})) }
  save_elsewhere(tab, "18", newer, is_heard: false)
  tab.click("Trace it")
  expect saved_ledger(tab).jobs["18"] == newer and tab.count(css(".hint")) == 0
}

test "a supposition can be traced and ruled out by keys alone, and the keys work afterward" {
  tab = open_job("6")
  for key in ["t", "tab", "down", "down", "down", "s", "right", "space"] { tab.press(key) }
  reach_and_press(tab, "Rule it out")
  expect drawn_marks(tab) == "____ ____ ____ .___"
  for key in ["ctrl+z", "t"] { tab.press(key) }
  expect drawn_marks(tab) == nothing and tab.is_visible("Lift")
}

test "T works once however long it's held, and with Shift as the grid's letters do" {
  tab = open_job("6")
  tab.key_down("t")
  tab.key_repeat("t")
  tab.key_up("t")
  expect tab.is_visible("Lift")
  tab.press("shift+t")
  expect tab.is_visible("Trace")
}
