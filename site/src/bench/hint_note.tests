import test_tabs { css }
import ../player { drawn_area, drawn_marks, enter_marks, open_job, right_marks_on, square }

with test_tabs

test "a hint shows its clue and its squares, and stays until they're all marked" {
  tab = open_job("1")
  tab.click("Hint")
  expect tab.name_of(css(".hint [role=img]")) == "row clue 0 at row 2"
  expect tab.texts(css(".hint p"))[0]
    .contains("needs no more shading, so what it has left is clear.")
  expect drawn_area(tab, ".pad .wash") == [4, 5, 6, 7]
  for number in 4..8 {
    expect tab.count(css(".ring[cy='150']")) == 4
    expect tab.count(css(".ring[cx='{number % 4 * 100 + 50}']")) == 1
    tab.press_in(square(number), "c")
  }

  expect tab.count(css(".ring, .hint")) == 0
}

test "a hint finds a wrong mark, and can rub it out" {
  tab = open_job("1")
  tab.press_in(square(5), "f")
  tab.click("Hint")
  expect tab.is_visible("The ringed square is flagged, but it's the same in every answer.")
  tab.click("Rub it out")
  expect drawn_marks(tab) == "____ ____ ____ ____"
}

test "a hint about two clues says what each of them needs" {
  tab = open_job("6")
  tab.click("Hint")
  expect tab.name_of(css(".hint [data-color=blue]")) == "cross clue 2 at row 3, column 4"
  expect tab.name_of(css(".hint [data-color=violet]")) == "corner clue 1 at rows 3–4, columns 3–4"
  expect tab.texts(css(".hint p"))[0]
    .contains("still needs 2, but 1 allows only 1 more where they overlap.")
  expect drawn_area(tab, "[data-color=blue] .wash") == [7, 10, 11, 15]
  expect drawn_area(tab, "[data-color=violet] .wash") == [10, 11, 14, 15]
  tab.click("Mark it for me")
  expect drawn_marks(tab) == "____ ___# ____ __._"
}

// Shading the last square fills the bishop 1, whose diagonal crosses the bishop 7's.
test "a what-if hint supposes the color that turns out to be wrong" {
  tab = open_job("16")
  for _ in 0..6 {
    tab.click("Hint")
    tab.click("Mark it for me")
  }

  tab.click("Hint")
  expect tab.texts(css(".hint p"))[0].contains("Suppose the ringed square were shaded.")
  expect tab.texts(css(".hint p"))[0].contains("7 can't be met. So it's clear.")
  tab.click("Mark it for me")
  expect tab.name_of(square(35)) == "row 6, column 6: clear"
}

test "a hint's words agree with the marks that it makes" {
  (start, words, end) = each(
    ("_.", "is forced, but the other way.", "____ ____ ____ ____"),
    ("#", "isn't forced. Another answer has it the other way.", "____ ____ ____ ____"),
    (
      "_",
      "is shaded. The overlap fills the second, so the rest of that is clear.",
      "____ ___# ____ __._",
    ),
    (
      "_#__ ___# __._ __._",
      "That fills the second clue, so what it has left elsewhere is clear.",
      "_#__ ___# __._ ._._",
    ),
    (
      "_#__ _._# #_._ ._._",
      "can only reach its number if what it has left is shaded.",
      "_##_ _.## #_._ ._._",
    ),
    ("_##. _.## #_._ ._._", "Whatever is left can go either way.", right_marks_on("6")),
  )

  tab = open_job("6")
  enter_marks(tab, start)
  tab.click("Hint")
  expect tab.texts(css(".hint p"))[0].ends_with(words)
  tab.click(css(".hint > button"))
  expect drawn_marks(tab) == end
}

test "a what-if hint can suppose that a square is clear, and gives its chain in order" {
  tab = open_job("16")
  enter_marks(tab, "______ ______ ___##_ #__.._ _#_.._ _.____")
  tab.click("Hint")
  expect tab.texts(css(".hint p")) == [
    "Suppose the ringed square were clear. Fill in 3 , then 7 , and 3 can't be met. So it's shaded.",
  ]
  tab.click("Mark it for me")
  expect tab.name_of(square(9)) == "row 2, column 4: shaded"
}
