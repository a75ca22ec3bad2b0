import test_tabs { open_tab }
import ./player { transparencies_on_table }

with test_tabs

// The exhibit's answers shade 3, 4, 2 and 2 of the middle squares.
test "the exhibit keeps the transparencies that agree with the chosen number" {
  tab = open_tab("/")
  expect transparencies_on_table(tab) == "ABCD"
  for (count, letters, words) in [
    (1, "", "No answer has that many. Try another."),
    (2, "CD", "2 answers still stand. Try another."),
    (4, "B", "One answer left. That's a repair!"),
  ] {
    tab.click("Number {count}")
    expect transparencies_on_table(tab) == letters and tab.is_visible(words)
  }
}
