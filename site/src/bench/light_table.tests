import test_tabs { BoundingBox, BrowserTab, css, wait }
import ../hand { Hand, click_slowly, open_for }
import ../player { lined_squares, numbered, open_repair, pass_survey, transparencies_on_table }
import ../rules/clue
import ../rules/samples { board_of }
import ../wording

with test_tabs

test "the squares between a Bishop's diagonals don't look counted" {
  tab = open_repair("11")
  for step in ["Bishop", "Place at row 2, column 3"] { tab.click(step) }
  counted = numbered(5, [(1, 2), (1, 4), (2, 3), (3, 2), (3, 4), (4, 1), (4, 5)])
  expect lined_squares(tab, ".light-table", 5, at_least: 3) == counted
  for name in ["A", "B", "C", "D", "E", "F"] {
    expect lined_squares(tab, ".rack svg[data-answer={name}]", 5) == counted
  }

  for step in ["Number 1", "Test the repair"] { tab.click(step) }
  expect tab.texts(css(".stamp")) == ["Mended"] and transparencies_on_table(tab) == "D"
}

// These three trays have all six kinds, on all three sizes of grid.
test "wherever a blank is held, the red is on just the squares that it counts" {
  set_time_limit(120s)
  id = each("6", "11", "16")
  puzzle = board_of(id)
  tab = open_repair(id)
  for kind in puzzle.tray {
    tab.click(kind.title)
    for i, place in clue.places(kind, puzzle.side) {
      tab.hover("Place at {wording.place_name(place)}")
      counted = place.squares(puzzle.side).map(it => Int(it))
      name = wording.letter(i % puzzle.answers.size)
      expect lined_squares(tab, ".light-table", puzzle.side) == counted
      expect lined_squares(tab, ".rack svg[data-answer={name}]", puzzle.side) == counted
    }
  }
}

// A square with rounded corners, which may be as round as a disc.
data Shape { x: F64, y: F64, half_width: F64, half_height: F64, radius: F64 }

fn shape_in(box: BoundingBox, is_round: Bool) -> Shape {
  (half_width, half_height) = (box.width / 2.0, box.height / 2.0)
  radius = if is_round { half_width } else { 0.0 }
  Shape { x: box.x + half_width, y: box.y + half_height, half_width, half_height, radius }
}

fn Shape.overlaps(self, other: Shape) -> Bool {
  radii = @radius + other.radius
  across = (@x - other.x).abs() - @half_width - other.half_width + radii
  down = (@y - other.y).abs() - @half_height - other.half_height + radii
  if across < 0.0 or down < 0.0 { return max(across, down) < radii }
  across * across + down * down < radii * radii
}

fn shapes(tab: BrowserTab, selector: Str, is_round: Bool) -> List<Shape> {
  if tab.count(css(selector)) == 0 { return [] }
  tab.bounding_boxes(css(selector)).map(box => shape_in(box, is_round))
}

// How many of the table's letters and clues run into another, as the browser lays them out.
fn collisions(tab: BrowserTab) -> Int {
  // Only a Corner's badge has an arc. Each of the others is given its whole box.
  drawn = shapes(tab, ".signature circle, .light-table .clue-badge [d*=a]", is_round: true)
    + shapes(tab, ".tab path, .light-table .clue-badge path:not([d*=a])", is_round: false)
  drawn.count(shape => drawn.count(other => shape.overlaps(other)) > 1)
}

// The letters on a square of order 16. Its row and column count from 1.
fn letters_on(tab: BrowserTab, row: Int, column: Int) -> Text {
  spot = shape_in(tab.bounding_box("Place at row {row}, column {column}"), is_round: false)
  "ABCDEFGH".chars.list()
    .map(name => "{name}")
    .filter(name => {
      shapes(tab, "[data-answer={name}] .signature text", is_round: false).any(letter => {
        spot.overlaps(Shape { ..letter, half_width: 0.0, half_height: 0.0 })
      })
    })
    .join("")
}

// Nothing slides, so that each thing can be measured at once.
fn open_still(id: Str, width: Int) -> BrowserTab {
  tab = open_for(:mouse, width, 800, id)
  pass_survey(tab, id)
  tab.set_reduced_motion(true)
  tab
}

test "a clue that's placed on a printed one leaves both of them and every letter readable" {
  set_time_limit(120s)
  tab = open_still("16", each(1280, 390))
  click_slowly(tab, ["Bishop", "Place at row 5, column 1", "Number 4"])
  expect letters_on(tab, 5, 1) == "ABCDFG" and letters_on(tab, 1, 5) == "CDEFGH"
  expect tab.texts(css(".shared")) == ["3", "4"]
  expect collisions(tab) == 0
  tab.click("Test the repair")
  expect tab.is_visible("8 answers still stand.")
}

test "so does a clue that's only held there" {
  set_time_limit(120s)
  tab = open_still("16", each(1280, 390))
  tab.click("Block")
  tab.hover("Place at row 4, column 2")
  expect letters_on(tab, 4, 2) == "ABCEFH"
  expect collisions(tab) == 0
  expect tab.texts(css(".shared")) == ["7", "?"]
  tab.click("Place at row 4, column 2")
  expect tab.texts(css(".shared")) == ["7", "?"]
  expect collisions(tab) == 0
}

// Between them, these trays put every kind of blank on a printed clue.
test "wherever a clue is placed and the next is held, no letter or clue runs into another" {
  set_time_limit(240s)
  id = each("1", "13", "16")
  puzzle = board_of(id)
  tab = open_still(id, 390)
  for kind in puzzle.tray {
    tab.click(kind.title)
    for place in clue.places(kind, puzzle.side) {
      spot = "Place at {wording.place_name(place)}"
      tab.hover(spot)
      expect collisions(tab) == 0

      // No room is made by shrinking a number or a letter until it can't be read.
      expect tab.bounding_boxes(css(".light-table text")).all(box => box.height >= 8.0)
      tab.click(spot)
    }

    expect collisions(tab) == 0
  }
}

// That takes in the red frames, the dotted spots, the focus ring and whatever is added later.
test "nothing on the table is drawn after the letters" {
  tab = open_repair("16")
  for step in ["Bishop", "Place at row 5, column 1"] { tab.click(step) }
  tab.focus("Place at row 1, column 5")
  expect tab.count(css(".light-table .lettering")) == 8
  expect tab.count(css(".light-table :is(.lettering, :has(.lettering)) ~ :not(.lettering)")) == 0
}

test "one tap places a blank on a phone, and another moves it" {
  tab = open_for(each(Hand.all), 390, 844, "11")
  pass_survey(tab, "11")
  tab.tap("Bishop")
  for (spot, position) in [("row 2, column 3", "250 150"), ("row 4, column 5", "450 350")] {
    wait(1s)
    tab.tap("Place at {spot}")
    expect tab.attribute(css(".new"), "transform") == "translate({position})"
  }
}
