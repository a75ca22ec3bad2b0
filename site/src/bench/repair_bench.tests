import test_tabs { css }
import ../player { drawn_area, open_cracker_repair, sheets_on_table }

with test_tabs

test "each answer is drawn as a transparency, and again in the rack" {
  tab = open_cracker_repair()
  expect tab.is_visible("4 answers")
  expect drawn_area(tab, ".light-table .common") == [1, 2, 6, 7, 8]
  for (name, own) in [
    ("A", [4, 11, 13]),
    ("B", [4, 9, 15]),
    ("C", [0, 11, 13]),
    ("D", [0, 9, 15]),
  ] {
    expect drawn_area(tab, ".film[data-sheet={name}] path") == own
    expect drawn_area(tab, ".rack [data-sheet={name}] .own") == own
    expect tab.texts(css("[data-sheet={name}] .signature")) == [name, name, name]
  }
}

test "picking sheets leaves only those on the table" {
  tab = open_cracker_repair()
  for (name, expected) in [("B", "B"), ("D", "BD"), ("B", "D"), ("D", "ABCD")] {
    tab.click(css(".rack button[data-sheet={name}]"))
    expect sheets_on_table(tab) == expected
  }
}
