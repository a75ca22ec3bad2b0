// A press can bring a grid up or move it, and the second half of a double press then lands on
// something that the player hasn't seen there. So that point takes no press for a moment, whether
// it now has a square or a button such as Wipe. Stet's own guard isn't enough, since it only drops
// a click on a different control, and a square is marked as soon as it's pressed.
//
// A press is judged as it goes down. Each of its three events is then either swallowed, or let
// through with grid_watch.stet watching what it does to the grid.
import browser
import ./grid_watch
import ./screen_point { ScreenPoint }

var latest_press: ScreenPoint? = none  // This is none if a key has been pressed since.
var ignored_pointer: Int? = none       // The pointer of the latest press, if that's being ignored.

// This hears each event before the control that's under it does.
pub fn listen() {
  window.on_pointerdown(event => pointer_down(event), capture: true)
  window.on_pointerup(event => pointer_up(event), capture: true)
  window.on_click(event => click(event), capture: true)
  window.on_keydown(_ => @latest_press = none, capture: true)
}

fn pointer_down(event: browser.PointerEvent) {
  grid_watch.compare_now()  // On a busy page, there may have been no frame since the last press.
  is_ignored = is_second_half(point_of(event))
  @ignored_pointer = if is_ignored { event.pointer_id } else { none }
  @latest_press = point_of(event)
  if is_ignored { swallow(event) } else { let_through(event) }
}

fn pointer_up(event: browser.PointerEvent) {
  if @ignored_pointer == event.pointer_id { swallow(event) } else { let_through(event) }
}

// A click ends its press. One with no count is a key's or a screen reader's, and had no press.
fn click(event: browser.PointerEvent) {
  if event.detail <= 0 { return }
  if @ignored_pointer.take() is not none { swallow(event) } else { let_through(event) }
}

fn is_second_half(point: ScreenPoint) -> Bool {
  if grid_watch.is_awaiting_grid(point) { return true }
  if not grid_watch.has_just_moved_grid(point) { return false }
  grid = grid_watch.grid_in_front() else return false

  // A player who has done something else meanwhile has seen the buttons, and may use them.
  point.is_in(grid.box) or @latest_press?.is_near(point) == true
}

fn swallow(event: browser.PointerEvent) {
  event.stop_propagation()
  event.prevent_default()
}

fn let_through(event: browser.PointerEvent) { grid_watch.measure_before(point_of(event)) }

fn point_of(event: browser.PointerEvent) -> ScreenPoint {
  ScreenPoint { x: event.client_x, y: event.client_y }
}
