import test_tabs { css }
import ../player { drawn_area, lined_squares, open_repair, transparencies_on_table, try_corner }

with test_tabs

test "a clue that leaves two answers shows them both" {
  tab = open_repair("6")
  expect tab.is_disabled("Test the repair")
  tab.click(css(".rack button[data-answer=C]"))
  try_corner(tab, 2)
  expect tab.is_visible("2 answers still stand.")
  expect tab.is_visible("A and D both shade 2 of its squares, so your clue can't tell them apart.")
  expect transparencies_on_table(tab) == "AD"
  expect drawn_area(tab, ".verdict figure:nth-child(1) .own") == [4, 11, 13]
  expect drawn_area(tab, ".verdict figure:nth-child(2) .own") == [0, 9, 15]
  expect lined_squares(tab, ".verdict figure:nth-child(2)", 4) == [4, 5, 8, 9]
  expect tab.texts(css(".rack .caption")) == ["A has 2", "B has 3", "C has 1", "D has 2"]
  expect tab.texts(css(".ruled-out .caption")) == ["B has 3", "C has 1"]
}

test "a clue that leaves more counts them all, and shows the first two" {
  tab = open_repair("6")
  for step in ["Column", "Place at column 1", "Number 2", "Test the repair"] { tab.click(step) }
  expect tab.is_visible("4 answers still stand.")
  expect transparencies_on_table(tab) == "AB"
}

test "a clue that leaves none says what the answers have there, until it's changed" {
  tab = open_repair("6")
  try_corner(tab, 4)
  expect tab.is_visible("No answer is left.")
  expect tab.is_visible("Every answer shades 1, 2 or 3 of those squares, and your clue asks for 4.")
  expect transparencies_on_table(tab) == ""

  tab.click("Number 3")
  expect tab.count(css(".verdict")) == 0
  expect transparencies_on_table(tab) == "ABCD"
  expect tab.texts(css(".rack .caption")) == ["A", "B", "C", "D"]
}
