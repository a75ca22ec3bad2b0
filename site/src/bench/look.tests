import test_tabs { BrowserTab, css, open_tab, wait }
import ../hand { Hand, open_for }
import ../player {
  drawn_area, drawn_marks, numbered, open_job, open_third_hint, reach_third_hint, square,
}

with test_tabs

// What three of order 18's clues count.
const column_five = numbered(6, [(1, 5), (2, 5), (3, 5), (4, 5), (5, 5), (6, 5)])
const block = numbered(6, [(3, 5), (3, 6), (4, 5), (4, 6), (5, 5), (5, 6)])
const bishop = numbered(6, [(1, 2), (2, 3), (3, 4), (3, 6), (4, 5), (5, 4), (5, 6), (6, 3)])

fn at(row: Int, column: Int) -> Text { square((row - 1) * 6 + column - 1) }

fn picture(kind: Str) -> Text { css(".hint button:has([aria-label^={kind}])") }

// This fails unless there's just one outline.
fn outlined(tab: BrowserTab) -> List<Int> { drawn_area(tab, ".pad .wash", side: 6) }

fn both_outlined(tab: BrowserTab) -> List<List<Int>> {
  ["blue", "violet"].map(color => drawn_area(tab, "[data-color={color}] .wash", side: 6))
}

// What looking at a clue has to leave alone: the words, the ring, the colors and the saved work.
fn all_but_outlines(tab: BrowserTab) -> (List<Text>, Int, Int, Text?) {
  (
    tab.texts(css(".hint p, .pad .printed[data-color=blue]")),
    tab.count(css(".ring[cx='150'][cy='50']")),
    tab.count(css(".pad .printed[data-color=violet]")),
    tab.stored(:local, "repair-shop"),
  )
}

test "a hint's outlines give way to a clue that's pointed at" {
  tab = open_third_hint()
  before = all_but_outlines(tab)
  expect before.0.size == 2 and before.1 == 1 and before.2 == 2
  expect outlined(tab) == column_five
  tab.hover(at(4, 5))
  expect outlined(tab) == bishop and all_but_outlines(tab) == before
  tab.hover(each(at(4, 4), css("h1")))
  expect outlined(tab) == column_five and all_but_outlines(tab) == before
}

test "N goes through a square's clues, and then back to the hint's outlines" {
  tab = open_third_hint()
  before = all_but_outlines(tab)
  for area in [block, bishop, column_five, block] {
    tab.press_in(at(3, 6), "n")
    expect outlined(tab) == area and all_but_outlines(tab) == before
  }
}

test "N's outline lasts while the focus is on the clue's squares" {
  tab = open_third_hint()
  tab.press_in(at(3, 6), "n")
  for key in ["right", "down", "left", "up"] { tab.press(key) }
  expect outlined(tab) == block
  tab.press(each("up", "tab"))
  expect outlined(tab) == column_five
}

test "both of a hint's outlines give way, and both come back" {
  tab = open_job("6")
  tab.click("Hint")
  tab.press_in(square(0), "n")
  expect drawn_area(tab, ".pad .wash") == [0, 4, 8, 12]
  for _ in 0..2 { tab.press("n") }
  expect drawn_area(tab, "[data-color=blue] .wash") == [7, 10, 11, 15]
  expect drawn_area(tab, "[data-color=violet] .wash") == [10, 11, 14, 15]
}

// The first hint is about two clues.
test "a new hint opens with only its own outlines" {
  (tab, plain) = (open_job("18"), open_tab("/?job=18", browser: "another"))
  tab.press_in(at(3, 6), "n")
  tab.press("tab")
  expect outlined(tab) == block
  for either in [tab, plain] { either.press_in("Hint", "enter") }
  expect both_outlined(tab) == both_outlined(plain)

  // So does the same hint, if it's asked for again.
  tab.hover(at(4, 5))
  expect outlined(tab) == bishop
  tab.press("enter")
  expect both_outlined(tab) == both_outlined(plain)
}

// The hint clears row 2, and a Corner is printed at the top right of (2,2).
test "a finger that follows a hint leaves its outlines, and one in the margin looks at a clue" {
  tab = open_for(each(Hand.all), 390, 844, "1")
  tab.click("Hint")
  tab.click("Clear")
  tab.finger_down(square(5), 58.0, 8.0)
  expect drawn_area(tab, ".pad .wash") == [1, 2, 5, 6]
  tab.finger_up()
  expect drawn_marks(tab) == "____ _.__ ____ ____" and tab.count(css(".hint")) == 1
  expect drawn_area(tab, ".pad .wash") == [4, 5, 6, 7]

  tab.press_in(square(0), "n")
  tab.tap(css("[aria-label='column clue 1 at column 3']"))
  expect drawn_area(tab, ".pad .wash") == [2, 6, 10, 14]
  expect drawn_marks(tab) == "____ _.__ ____ ____" and tab.count(css(".hint")) == 1
}

test "a picture in the words outlines its clue for as long as the pointer or the focus is on it" {
  tab = open_third_hint()
  before = all_but_outlines(tab)
  tab.hover(picture("bishop"))
  expect outlined(tab) == bishop
  tab.click(picture("block"))
  expect outlined(tab) == block
  tab.hover(css("h1"))
  expect outlined(tab) == column_five

  tab.focus("Check my marks")
  for (key, area) in [("tab", bishop), ("tab", block), ("enter", block), ("space", block)] {
    tab.press(key)
    expect outlined(tab) == area and all_but_outlines(tab) == before
  }

  expect tab.name_of(picture("block")) == "block clue 3 at row 4, column 6"
  for step in [at(1, 3), css("h1")] { tab.hover(step) }
  expect outlined(tab) == block
  tab.focus("Mark it for me")
  expect outlined(tab) == column_five
}

test "on a phone, a tap on a picture outlines its clue, and a tap elsewhere in the words ends that" {
  set_time_limit(120s)
  tab = open_for(each(Hand.all), 390, 844, "18")
  reach_third_hint(tab)
  before = all_but_outlines(tab)
  for _ in 0..2 {
    tab.tap(picture("block"))
    expect outlined(tab) == block and all_but_outlines(tab) == before
  }

  // The whole grid is on the screen with the picture.
  expect tab.bounding_box(css(".squares")).y >= 0.0
  tab.finger_down(css(".hint p"), 20.0, 8.0)
  tab.finger_up()
  expect outlined(tab) == column_five and all_but_outlines(tab) == before

  for step in [picture("block"), "Mark it for me"] { tab.tap(step) }
  expect tab.name_of(at(1, 2)) == "row 1, column 2: clear" and tab.count(css(".pad .wash")) == 0

  plain = open_job("18")
  plain.click("Hint")
  tab.tap("Hint")
  expect tab.count(css(".pad .wash")) == plain.count(css(".pad .wash"))
  expect tab.attribute(css(".region[data-color=blue] .wash"), "d")
    == plain.attribute(css(".region[data-color=blue] .wash"), "d")
}

test "a picture's outline goes with its hint, and doesn't come back under a resting pointer" {
  tab = open_third_hint()
  tab.hover(picture("bishop"))
  tab.press("ctrl+z")
  expect tab.count(css(".hint, .pad .wash")) == 0
  tab.press("ctrl+shift+z")
  tab.press_in("Hint", "enter")
  wait(1s)
  expect tab.bounding_box(picture("bishop")).overlaps(tab.bounding_box(css(".picture:hover")))
  expect outlined(tab) == column_five
}

type Glance = point | point_at_picture | focus_picture | click_picture | key | click_words | leave

// Gives the squares that have to be outlined afterward, if they don't depend on what came before.
fn glance(tab: BrowserTab, way: Glance) -> List<Int>? {
  match way {
    :point => tab.hover(at(4, 5))
    :point_at_picture => tab.hover(picture("block"))
    :focus_picture => for step in ["Mark it for me", picture("bishop")] { tab.focus(step) }
    :click_picture => tab.click(picture("block"))
    :key => tab.press_in(at(3, 6), "n")
    :click_words => {
      tab.point_at(css(".hint p"), 20.0, 8.0)
      tab.click(css(".hint p"))
    }
    :leave => tab.hover(css("h1"))
  }

  match way {
    :point | :focus_picture => bishop
    :point_at_picture | :click_picture => block
    :click_words => column_five
    :key | :leave => none
  }
}

test "whichever way of looking follows another, the latest wins and nothing else changes" {
  set_time_limit(120s)
  tab = open_third_hint()
  before = all_but_outlines(tab)
  for first in Glance.all {
    for second in Glance.all {
      for way in [first, second] {
        if glance(tab, way) is some(area) { expect outlined(tab) == area }
        expect [bishop, block, column_five].has(outlined(tab))
        expect all_but_outlines(tab) == before
      }
    }
  }
}
