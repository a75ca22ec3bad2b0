import test_tabs { css }
import ../player { drawn_area, drawn_marks, open_job, square }

with test_tabs

test "a hint shows its clue and its squares, and stays until they're all marked" {
  tab = open_job("1")
  tab.click("Hint")
  expect tab.name_of(css(".hint [role=img]")) == "row clue 0 at row 2"
  expect tab.texts(css(".hint p"))[0]
    .contains("needs no more shading, so what it has left is clear.")
  expect drawn_area(tab, ".pad .wash") == [4, 5, 6, 7]
  for number in 4..8 {
    expect tab.count(css(".ring[cy='150']")) == 4
    expect tab.count(css(".ring[cx='{number % 4 * 100 + 50}']")) == 1
    tab.press_in(square(number), "c")
  }

  expect tab.count(css(".ring, .hint")) == 0
}

test "a hint finds a wrong mark, and can rub it out" {
  tab = open_job("1")
  tab.press_in(square(5), "f")
  tab.click("Hint")
  expect tab.is_visible("The ringed square is flagged, but it's the same in every answer.")
  tab.click("Rub it out")
  expect drawn_marks(tab) == "____ ____ ____ ____"
}

test "a hint about two clues says what each of them needs" {
  tab = open_job("6")
  tab.click("Hint")
  expect tab.name_of(css(".hint [data-color=blue]")) == "cross clue 2 at row 3, column 4"
  expect tab.name_of(css(".hint [data-color=violet]")) == "corner clue 1 at rows 3–4, columns 3–4"
  expect tab.texts(css(".hint p"))[0]
    .contains("still needs 2, but 1 allows only 1 more where they overlap.")
  expect drawn_area(tab, "[data-color=blue] .wash") == [7, 10, 11, 15]
  expect drawn_area(tab, "[data-color=violet] .wash") == [10, 11, 14, 15]
  tab.click("Mark it for me")
  expect drawn_marks(tab) == "____ ___# ____ __._"
}

// Shading the last square fills the bishop 1, whose diagonal crosses the bishop 7's.
test "a what-if hint supposes the color that turns out to be wrong" {
  tab = open_job("16")
  for _ in 0..6 {
    tab.click("Hint")
    tab.click("Mark it for me")
  }

  tab.click("Hint")
  expect tab.texts(css(".hint p"))[0].contains("Suppose the ringed square were shaded.")
  expect tab.texts(css(".hint p"))[0].contains("7 can't be met. So it's clear.")
  tab.click("Mark it for me")
  expect tab.name_of(square(35)) == "row 6, column 6: clear"
}
