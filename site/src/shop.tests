import test_tabs { css, open_tab }

with test_tabs

test "each shelf has its six orders" {
  tab = open_tab("/")
  expect tab.texts(css(".shelf h2")) == ["Apprentice", "Journeyman", "Master"]
  expect tab.texts(css("[aria-label=Journeyman] .eyebrow")) == List.filled_by(6, i => "No. {i + 7}")
}

test "an order's card has each clue in its place" {
  tab = open_tab("/")
  card = "a[href='?job=1']"
  expect tab.texts(css("{card} .printed")) == ["3", "0", "2", "1", "1", "2", "1", "2", "1"]
  for (name, position) in [
    ("row clue 2 at row 3", "-36 250"),
    ("column clue 1 at column 3", "250 -36"),
    ("corner clue 2 at rows 1–2, columns 2–3", "200 100"),
    ("cross clue 2 at row 1, column 3", "250 50"),
  ] {
    expect tab.attribute(css("{card} [aria-label='{name}']"), "transform")
      == "translate({position})"
  }
}
