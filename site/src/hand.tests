// A finger or a mouse that goes by points on the screen, as a person's does, and so doesn't follow
// a control that moves.
import test_tabs { BrowserTab, css, open_blank_tab, wait }

pub type Hand = finger | mouse

// In pixels, from the screen's top left corner.
pub data Aim { x: F64, y: F64 }

pub fn Aim.moved(self, right: F64, down: F64) -> Aim { Aim { x: @x + right, y: @y + down } }

// Opens a job on a screen of this size. It's a touch screen for a finger, and a plain window for a
// mouse.
pub fn open_for(hand: Hand, width: Int, height: Int, id: Str) -> BrowserTab {
  tab = open_blank_tab()
  if hand == :finger { tab.add_touch_screen() }
  tab.resize(width, height)
  tab.visit("/?job={id}")
  wait(1s)
  tab
}

// Clicks each in turn, with a second between, so that none is taken for half of a double press.
pub fn click_slowly(tab: BrowserTab, targets: [Str]) {
  for target in targets {
    tab.click(target)
    wait(1s)
  }
}

pub fn scroll_page(tab: BrowserTab, down: F64) {
  tab.scroll_by(css("html"), 0.0, down)
  wait(1s)
}

pub fn scroll_to_foot(tab: BrowserTab) { scroll_page(tab, 5000.0) }

pub fn middle_of(tab: BrowserTab, target: Str) -> Aim {
  box = tab.bounding_box(target)
  Aim { x: box.x + box.width / 2.0, y: box.y + box.height / 2.0 }
}

// The test driver measures from an element, and an open dialog is the only one that it can reach.
fn on_page(tab: BrowserTab, aim: Aim) -> (Text, F64, F64) {
  surface = css(if tab.count(css("dialog")) > 0 { "dialog" } else { "html" })
  box = tab.bounding_box(surface)
  (surface, aim.x - box.x, aim.y - box.y)
}

pub fn Hand.press(self, tab: BrowserTab, aim: Aim) {
  (surface, x, y) = on_page(tab, aim)
  if self == :finger {
    tab.finger_down(surface, x, y)
  } else {
    tab.point_at(surface, x, y)
    tab.pointer_down()
  }
}

pub fn Hand.slide(self, tab: BrowserTab, aim: Aim) {
  (surface, x, y) = on_page(tab, aim)
  if self == :finger { tab.finger_move(surface, x, y) } else { tab.point_at(surface, x, y) }
}

pub fn Hand.lift(self, tab: BrowserTab) {
  if self == :finger { tab.finger_up() } else { tab.pointer_up() }
}

pub fn Hand.tap(self, tab: BrowserTab, aim: Aim) {
  @press(tab, aim)
  @lift(tab)
}

pub fn Hand.tap_twice(self, tab: BrowserTab, target: Str, gap: Duration) {
  aim = middle_of(tab, target)
  @tap(tab, aim)
  wait(gap)
  @tap(tab, aim)
}

// Presses the target's middle, slides to the right, and lifts.
pub fn Hand.brush(self, tab: BrowserTab, target: Str, pixels: F64) {
  aim = middle_of(tab, target)
  @press(tab, aim)
  @slide(tab, aim.moved(pixels, 0.0))
  @lift(tab)
}
