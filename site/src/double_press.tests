import test_tabs { BoundingBox, BrowserTab, css, wait }
import ./hand { Aim, Hand, middle_of, open_for, scroll_page, scroll_to_foot }
import ./player {
  drawn_marks, drawn_pencil, enter_marks, pass_survey, right_marks_on, save_elsewhere, saved_ledger,
  square, try_corner,
}
import ./rules/samples { board_of, extra, marks_of }
import ./rules/work { Work }

with test_tabs

test "a double tap on the shop's invitation changes no mark" {
  set_time_limit(120s)
  tab = open_for(:finger, 390, 800, "1")
  enter_marks(tab, right_marks_on("1"))
  tab.click("All jobs")
  scroll_page(tab, -5000.0)
  Hand.finger.tap_twice(tab, "Open job 1", 150ms)
  expect drawn_marks(tab) == right_marks_on("1")
  expect tab.attribute("Undo", "aria-disabled") == "true"
  tab.click("Check my marks")
  done = saved_ledger(tab).jobs["1"]
  expect done.is_surveyed and not done.has_failed_check
}

test "a double click on a card changes no mark, and a later click does" {
  set_time_limit(120s)
  tab = open_for(:mouse, 1280, 800, "2")
  enter_marks(tab, right_marks_on("2"))
  tab.click("All jobs")
  card = css(".order[href='?job=2']")
  scroll_page(tab, middle_of(tab, card).y - 400.0)
  Hand.mouse.tap_twice(tab, card, each(60ms, 250ms, 400ms))
  wait(1s)
  expect drawn_marks(tab) == right_marks_on("2")
  tab.click(square(9))
  expect drawn_marks(tab) == ".#?# .#?. #_## .###"
}

test "a double tap on Trace pencils nothing" {
  set_time_limit(120s)
  tab = open_for(:finger, 390, 800, "18")
  scroll_to_foot(tab)
  Hand.finger.tap_twice(tab, "Trace", 150ms)
  bare = "______ ______ ______ ______ ______ ______"
  expect (drawn_marks(tab, side: 6), drawn_pencil(tab, side: 6)) == (bare, bare)
  expect tab.is_visible("Lift")
}

test "a double tap on Trace doesn't lift the paper, if the grid moves but Trace is still there" {
  set_time_limit(120s)
  tab = open_for(:finger, 390, 800, "18")
  scroll_page(tab, tab.bounding_box(css(".pad")).y + 10.0)
  Hand.finger.tap_twice(tab, "Trace", 150ms)
  expect tab.is_visible("Lift")
}

test "a double tap on Rub it all out marks nothing" {
  set_time_limit(120s)
  tab = open_for(:finger, 820, 1180, "6")
  pass_survey(tab, "6")
  try_corner(tab, 3)
  tab.click("Start over")
  wait(1s)
  Hand.finger.tap_twice(tab, "Rub it all out", 150ms)
  expect drawn_marks(tab) == "____ ____ ____ ____"
}

// Opens order 2 with a click on its card, which is then over the grid's (3,2).
fn click_card_over_square() -> (BrowserTab, Aim) {
  tab = open_for(:mouse, 1280, 800, "2")
  tab.click("All jobs")
  card = css(".order[href='?job=2']")
  scroll_page(tab, middle_of(tab, card).y - 400.0)
  aim = middle_of(tab, card)
  Hand.mouse.tap(tab, aim)
  (tab, aim)
}

test "the same point takes no press for half a second, however often it's pressed" {
  set_time_limit(120s)
  (tab, aim) = click_card_over_square()
  for gap in [0ms, 200ms, 250ms] {
    wait(gap)
    Hand.mouse.tap(tab, aim)
  }

  expect drawn_marks(tab) == "____ ____ ____ ____"
  wait(150ms)
  Hand.mouse.tap(tab, aim)
  expect drawn_marks(tab) == "____ ____ _#__ ____"
}

test "keys and presses elsewhere work at once, and don't end the pause" {
  set_time_limit(120s)
  (tab, aim) = click_card_over_square()
  wait(100ms)
  Hand.mouse.tap(tab, aim)
  tab.press_in(square(0), "enter")
  tab.click(square(10))
  Hand.mouse.tap(tab, aim.moved(0.0, 19.0))
  expect drawn_marks(tab) == "#___ ____ __#_ ____"
  Hand.mouse.tap(tab, aim.moved(0.0, 21.0))
  expect drawn_marks(tab) == "#___ ____ _##_ ____"
}

test "a double click on a card doesn't reach the button that comes under it" {
  set_time_limit(120s)
  tab = open_for(:mouse, 1280, 800, "6")
  enter_marks(tab, "#.?")
  (before, aim) = (saved_ledger(tab), middle_of(tab, each("Wipe", "Flag the rest", "Hint")))
  tab.click("All jobs")
  scroll_page(tab, middle_of(tab, css(".order[href='?job=5']")).y - aim.y)
  for gap in [150ms, 1s] {
    Hand.mouse.tap(tab, aim)
    wait(gap)
  }

  expect tab.count(css(".pad")) == 1 and saved_ledger(tab) == before
}

// The first tap closes a hint. On the wide screen the page then jumps, but the mat is pinned.
test "two quick taps on a square that stays put mark it and rub it out" {
  set_time_limit(120s)
  (hand, width, height, down) =
    each((Hand.finger, 390, 800, -5000.0), (Hand.mouse, 1024, 500, 5000.0))
  tab = open_for(hand, width, height, "18")
  tab.click("Hint")
  scroll_page(tab, down)
  before = tab.bounding_box(square(14))
  hand.tap_twice(tab, square(14), 150ms)
  expect tab.bounding_box(square(14)) == before
  expect tab.name_of(square(14)) == "row 3, column 3: unmarked"
  tab.press("ctrl+z")
  expect tab.name_of(square(14)) == "row 3, column 3: shaded"
}

table Device | hand: Hand | width: Int | height: Int {
  phone      | :finger    | 390        | 800
  tablet     | :finger    | 820        | 1180
  sideways   | :finger    | 915        | 332
  laptop     | :mouse     | 1024       | 700
}

// Each is reached from order 6, with its marks right and its answers kept.
table Scene | is_mended: Bool | steps: Str {
  shop      | false           | "All jobs"
  note      | false           | "Wipe; Hint"
  paper     | false           | "Put sheet 1 on the paper"
  help      | false           | "How to play"
  verdict   | true            | "Find another; Corner; Place at rows 2–3, columns 1–2; Number 2; Test the repair"
  question  | true            | "Start over"
}

fn set_scene(tab: BrowserTab, scene: Scene) {
  kept = board_of("6").answers
  repairs = if scene.is_mended { [extra("o10=3")].list() } else { [] }
  done = Work { marks: marks_of(right_marks_on("6")), is_surveyed: scene.is_mended, repairs, kept }
  save_elsewhere(tab, "6", done)
  tab.visit("/?job=6")
  wait(1s)
  for step in scene.steps.split_text("; ") { tab.press_in(step, "enter") }
  wait(1s)
  if tab.count(css("dialog")) == 0 { scroll_to_foot(tab) }
}

// One square, spot, number or card stands for the rest of its row or its shelf.
fn controls_of(tab: BrowserTab) -> List<BoundingBox> {
  if tab.count(css("dialog")) > 0 { return tab.bounding_boxes(css("dialog button")) }
  tab.bounding_boxes(
    css(
      "main :is(a, button):not(:is(.squares > *, .spot, .punches > *):not(:last-child), li + li *)"
    )
  )
}

// The grid that can be pressed, if there's one.
fn grid_box(tab: BrowserTab) -> BoundingBox? {
  grid = css(".bench :is(.pad, .light-table)")
  if tab.count(grid) == 0 or tab.count(css("dialog")) > 0 { return none }
  tab.bounding_box(grid)
}

test "whatever press brings a grid up or moves it, a second one there changes nothing" {
  set_time_limit(240s)
  (scene, device) = (each(Scene.all), each(Device.all))
  tab = open_for(device.hand, device.width, device.height, "6")
  set_scene(tab, scene)
  for control in 0..controls_of(tab).size {
    set_scene(tab, scene)
    if controls_of(tab)[control].y < 0.0 { scroll_page(tab, controls_of(tab)[control].y - 10.0) }
    (box, grid) = (controls_of(tab)[control], grid_box(tab))
    aim = Aim { x: box.x + box.width / 2.0, y: box.y + box.height / 2.0 }
    if not 0.0 < aim.y < F64(device.height) { continue }
    device.hand.tap(tab, aim)
    wait(300ms)
    if grid_box(tab) is none or grid_box(tab) == grid { continue }

    before = (tab.screen(), saved_ledger(tab))
    device.hand.tap(tab, aim.moved(3.0, 0.0))
    wait(1s)
    expect (tab.screen(), saved_ledger(tab)) == before
  }
}
