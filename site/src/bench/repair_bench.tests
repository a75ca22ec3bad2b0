import test_tabs { css, wait }
import ../player {
  drawn_area, lined_squares, open_job, open_repair, pass_survey, transparencies_on_table,
  try_corner,
}

with test_tabs

test "each answer is drawn as a transparency, and again in the rack" {
  tab = open_repair("6")
  expect tab.is_visible("4 answers")
  expect drawn_area(tab, ".light-table .common") == [1, 2, 6, 7, 8]
  for (name, own) in [
    ("A", [4, 11, 13]),
    ("B", [4, 9, 15]),
    ("C", [0, 11, 13]),
    ("D", [0, 9, 15]),
  ] {
    expect drawn_area(tab, ".film[data-answer={name}] path") == own
    expect drawn_area(tab, ".rack [data-answer={name}] .own") == own
    expect tab.texts(css("[data-answer={name}] .signature")) == [name, name, name]
  }
}

test "a transparency signs its own squares, and names them for a screen reader" {
  tab = open_repair("6")
  for position in ["61 112", "161 212", "361 312"] {
    expect tab.texts(css(".signature[transform='translate({position})']")) == ["B"]
  }

  expect tab.name_of(css(".rack svg[data-answer=B]"))
    == "Of the flagged squares, answer B shades row 2, column 1; row 3, column 2; row 4, column 4"
}

test "picking transparencies leaves only those on the table" {
  tab = open_repair("6")
  for (name, expected) in [("B", "B"), ("D", "BD"), ("B", "D"), ("D", "ABCD")] {
    tab.click(css(".rack button[data-answer={name}]"))
    expect transparencies_on_table(tab) == expected
  }
}

test "a blank is chosen, placed and numbered, and every thumbnail shows what it would count" {
  tab = open_repair("6")
  expect tab.texts(css(".tray button")) == ["? Column", "? Corner", "? Block"]
  tab.click("Corner")
  expect tab.count(css(".spot")) == 9
  tab.click("Place at rows 2–3, columns 1–2")
  expect tab.texts(css(".punches button")) == ["0", "1", "2", "3", "4"]
  tab.click("Number 2")
  expect tab.texts(css(".new")) == ["2"]
  expect tab.attribute(css(".new"), "transform") == "translate(100 200)"
  expect lined_squares(tab, ".light-table", 4) == [4, 5, 8, 9]
  expect lined_squares(tab, ".rack svg[data-answer=C]", 4) == [4, 5, 8, 9]
}

test "a clue that's moved keeps its number if it can, and another blank starts afresh" {
  tab = open_repair("6")
  for step in [
    "Block",
    "Place at row 2, column 2",
    "Number 5",
    "Block",
    "Place at row 1, column 2",
  ] {
    tab.click(step)
  }

  expect tab.texts(css(".new")) == ["5"]
  tab.click("Place at row 1, column 1")
  expect tab.texts(css(".new")) == ["?"]
  tab.click("Column")
  expect tab.count(css(".new, .punches, .edge")) == 0
}

test "a clue can be placed by the keys, even where one is printed already" {
  tab = open_repair("6")
  tab.press_in("Corner", "enter")
  tab.focus(css("#spot-0"))
  for key in ["down", "down", "down", "right", "enter"] { tab.press(key) }
  expect tab.attribute(css(".new"), "transform") == "translate(200 300)"
  expect tab.name_of(css(".shared .printed")) == "corner clue 1 at rows 3–4, columns 2–3"
}

test "a blank can be dragged to its place, and one that's dropped elsewhere stays in hand" {
  tab = open_repair("6")
  tab.drag("Block", css("h1"))
  expect tab.count(css(".new")) == 0 and tab.count(css(".spot")) == 16
  tab.drag("Corner", css(".light-table"))
  expect tab.attribute(css(".new"), "transform") == "translate(200 200)"
}

test "hints give away a useful blank, then its place, and then its number" {
  tab = open_repair("6")
  for step in ["Block", "Place at row 1, column 1", "Hint"] { tab.click(step) }
  expect tab.attribute("Corner", "aria-pressed") == "true" and tab.count(css(".new")) == 0
  expect tab.is_visible("This blank can mend it. Find where.")
  tab.click("Hint")
  expect tab.texts(css(".new")) == ["?"]
  tab.click("Hint")
  tab.click("Test the repair")
  expect transparencies_on_table(tab) == "B"
  expect tab.texts(css(".missed")) == ["Missed: No hints"]

  for step in ["Find another", "Hint", "Hint", "Hint", "Test the repair"] { tab.click(step) }
  expect transparencies_on_table(tab) == "C"
}

test "a preview doesn't outlast its blank" {
  tab = open_repair("6")
  tab.click("Block")
  tab.hover("Place at row 3, column 3")
  expect tab.count(css(".hovering")) == 1
  tab.press_in("Column", "enter")
  expect tab.count(css(".hovering")) == 0
}

test "a hint is still true after another tab has found the last repair" {
  (first, second) = (open_repair("6"), open_job("6"))
  try_corner(first, 1)
  first.click("Find another")
  try_corner(second, 3)
  wait(1s)
  first.click("Hint")
  expect first.attribute("Corner", "aria-pressed") == "true"
}

// Order 3 has nine repairs, and only one of them is a row.
test "a hint doesn't come back to recommend a blank that has no repair left" {
  tab = open_repair("3")
  tab.click("Hint")
  expect tab.texts(css("#verdict .slip")) == ["This blank can mend it. Find where."]
  for step in ["Place at row 2", "Number 1", "Test the repair", "Find another", "Row"] {
    tab.click(step)
  }

  expect tab.texts(css("#verdict .slip")) == []
}

test "every kind of hint is spent once its repair is found, here or in another tab" {
  (tab, other) = (open_job("3"), open_job("3"))
  pass_survey(tab, "3")
  for _ in 0..each(1, 2, 3) { tab.click("Hint") }
  wait(1s)
  expect tab.count(css("#verdict .slip")) == 1

  steps = ["Column", "Row", "Place at row 2", "Number 1"]
  finder = if each(true, false) { tab } else { other }
  for step in steps { finder.click(step) }
  for step in ["Test the repair", "Find another"] { finder.click(step) }
  wait(1s)
  always(
    () => tab.count(css("#verdict .slip")) == 0,
    () => {
      for step in steps { tab.click(step) }
    },
  )

  tab.click("Hint")
  expect tab.count(css("#verdict .slip")) == 1 and tab.attribute("Column", "aria-pressed") == "true"
}
