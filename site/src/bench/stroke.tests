import test_tabs { BoundingBox, css }
import ../hand { Aim, Hand, click_slowly, middle_of, open_for, scroll_page, scroll_to_foot }
import ../player { drawn_area, drawn_marks, drawn_pencil, enter_marks, square }

with test_tabs

const five_bare_rows = "______ ______ ______ ______ ______"

test "a tap or a drag that closes a hint at the foot of the page keeps to its own squares" {
  set_time_limit(120s)
  (hand, width, height) = each((Hand.finger, 390, 800), (Hand.mouse, 1024, 700))
  tab = open_for(hand, width, height, "18")
  tab.click("Hint")
  scroll_to_foot(tab)
  (pixels, last_row) = each((1.0, "_#____"), (2.0 * tab.bounding_box(square(31)).width, "_###__"))
  hand.brush(tab, square(31), pixels)
  expect drawn_marks(tab, side: 6) == "{five_bare_rows} {last_row}"
  expect tab.count(css(".hint")) == 0
  tab.click("Undo")
  expect drawn_marks(tab, side: 6) == "{five_bare_rows} ______"
}

test "a tap that closes a failed check rubs out just its own square" {
  set_time_limit(120s)
  tab = open_for(:finger, 390, 800, "18")
  enter_marks(tab, "?..?.# #?.?.? ?...?? ####.# ?##.?? ###?.?")
  tab.click("Check my marks")
  scroll_to_foot(tab)
  Hand.finger.brush(tab, square(31), 1.0)
  expect drawn_marks(tab, side: 6) == "?..?.# #?.?.? ?...?? ####.# ?##.?? #_#?.?"
}

test "a tap that closes a refusal pencils just its own square" {
  set_time_limit(120s)
  tab = open_for(:finger, 820, 1180, "18")
  tab.click("Trace")
  enter_marks(tab, ".....# ##.#.. .....# ####.# .##.#. ###...")
  for button in ["Keep this answer", "Lift"] { tab.click(button) }
  enter_marks(tab, "#")
  for button in ["Trace", "Put sheet 1 on the paper"] { tab.click(button) }
  expect tab.count(css(".clash")) == 1
  scroll_to_foot(tab)
  Hand.finger.brush(tab, square(31), 1.0)
  expect drawn_pencil(tab, side: 6) == "{five_bare_rows} _S____"
}

test "a tap that slides over the edge of its square marks no other, but a drag does" {
  set_time_limit(120s)
  tab = open_for(:finger, 390, 800, "18")
  (pixels, first_row) = each((2.0, "#_____"), (8.0, "##____"))
  tab.finger_down(square(0), 47.0, 24.0)
  tab.finger_move(square(0), 47.0 + pixels, 24.0)
  tab.finger_up()
  expect drawn_marks(tab, side: 6) == "{first_row} {five_bare_rows}"
}

test "a quick drag is a straight line from the press, even to a place that's off the paper" {
  set_time_limit(120s)
  tab = open_for(:mouse, 1280, 800, "1")
  width = tab.bounding_box(square(0)).width
  tab.point_at(square(0), 2.0, 2.0)
  tab.pointer_down()
  tab.point_at(square(0), 8.0 * width, 1.8 * width)
  tab.pointer_up()
  expect drawn_marks(tab) == "#### ____ ____ ____"
}

test "a drag changes only squares like its first, and one from a mark pencils nothing" {
  tab = open_for(:mouse, 1280, 800, "6")
  enter_marks(tab, "#.#? #___ ____ ____")
  tab.drag(square(0), square(3))
  expect drawn_marks(tab) == "_._? #___ ____ ____"

  // The test driver can't drag with the right button, so the Clear pen stands in for it.
  click_slowly(tab, ["Clear"])
  tab.drag(square(7), square(4))
  expect drawn_marks(tab) == "_._? #... ____ ____"
  click_slowly(tab, ["Undo"])
  expect drawn_marks(tab) == "_._? #___ ____ ____"

  click_slowly(tab, ["Shade", "Trace"])
  tab.drag(square(4), square(12))
  expect drawn_pencil(tab) == "____ ____ ____ ____"
}

test "a drag to a row's clue, or past it and off the pad, marks its squares and outlines the row" {
  set_time_limit(120s)
  tab = open_for(:mouse, each(1280, 390), 800, "1")
  clue = middle_of(tab, css("[aria-label='row clue 0 at row 2']"))
  off_the_pad = Aim { x: tab.bounding_box(css(".pad")).x - 10.0, y: clue.y }
  Hand.mouse.press(tab, middle_of(tab, square(6)))
  Hand.mouse.slide(tab, each(clue, off_the_pad))
  expect drawn_marks(tab) == "____ ###_ ____ ____"
  expect drawn_area(tab, ".pad .wash") == [4, 5, 6, 7]
}

test "a stroke that leaves the grid only marks what's inside it" {
  expect squares_along(4, layout.middle(4, 5), Point { x: 460, y: 150 }) == [6, 7, 7]
  expect square_at(4, Point { x: -1, y: 50 }) is none
}

type Percent = Int where 0 <= it <= 99

// A place on the screen, or in a square, as a share of its width and its height.
data Share { across: Percent, down: Percent }

fn Share.within(self, box: BoundingBox) -> Aim {
  Aim {
    x: (box.x + box.width * (F64(@across) + 0.5) / 100.0).round(),
    y: (box.y + box.height * (F64(@down) + 0.5) / 100.0).round(),
  }
}

// Whether it's in the box, once that has grown by so many pixels on each side.
fn is_in(aim: Aim, box: BoundingBox, grown: F64) -> Bool {
  box.x - grown <= aim.x <= box.x + box.width + grown
    and box.y - grown <= aim.y <= box.y + box.height + grown
}

fn straight_line(from: Aim, to: Aim) -> List<Aim> {
  List.filled_by(
    1001,
    i => from.moved((to.x - from.x) * F64(i) / 1000.0, (to.y - from.y) * F64(i) / 1000.0),
  )
}

type Motion = tremble | slide(to: Share) | scroll_up | scroll_down

test "however the page moves, a stroke marks the squares that it goes to, and none that it misses" (
  hand: Hand,
  start: Share,
  has_hint: Bool,
  motions: [Motion; 3],
) {
  set_time_limit(480s)
  screen = BoundingBox { x: 0.0, y: 0.0, width: 820.0, height: 1180.0 }
  tab = open_for(hand, 820, 1180, "18")
  if has_hint { tab.click("Hint") }
  scroll_to_foot(tab)
  boxes = tab.bounding_boxes(css(".squares button"))
  var aim = start.within(boxes[18 + (start.across + start.down) % 18])
  var stops: List<Aim> = [aim], path: List<Aim> = [aim]
  hand.press(tab, aim)
  for motion in motions {
    if motion is :scroll_up | :scroll_down {
      scroll_page(tab, if motion == :scroll_up { -130.0 } else { 130.0 })
    }

    next = if motion is :slide(to) { to.within(screen) } else { aim.moved(1.0, 0.0) }
    hand.slide(tab, next)
    path.append(straight_line(aim, next))
    stops.push(next)
    aim = next
  }

  hand.lift(tab)

  // The drawing's unit is about a pixel here, so the squares' very edges are left open.
  marks = drawn_marks(tab, side: 6).replace(" ", "")
  for number, box in boxes {
    if stops.any(it => is_in(it, box, -box.width / 10.0)) { expect marks[number] == '#' }
    if not path.any(it => is_in(it, box, 2.5)) { expect marks[number] == '_' }
  }

  if motions.all(motion => motion is not :slide(_)) {
    expect marks.bytes.count(it => it == '#') == 1
  }
}
