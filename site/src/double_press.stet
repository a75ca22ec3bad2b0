// A press can bring a grid up or move it, and the second half of a double press then lands on
// something that the player hasn't seen there. So that spot takes no press for a moment, whether it
// now has a square or a button such as Wipe. Stet's own guard isn't enough, since it only drops a
// click on a different control, and a square is marked as soon as it's pressed.
import browser
import page { Rect }

const pause = 500ms

// Two presses are at the same spot if they're within this many pixels.
const reach = 20.0

// In pixels, from the screen's top left corner.
data Spot { x: F64, y: F64 }

fn Spot.is_near(self, other: Spot) -> Bool { (@x - other.x).hypot(@y - other.y) <= reach }

fn Spot.is_in(self, box: Rect) -> Bool {
  box.x <= @x <= box.x + box.width and box.y <= @y <= box.y + box.height
}

data Grid { selector: Text, box: Rect }

// A press whose effect isn't known yet, and the grid as it found it.
data Press { spot: Spot, grid: Grid? }

var watched: Press? = none
var paused_spots: List<Spot> = []
var latest_spot: Spot? = none     // This is none if a key has been pressed since.
var ignored_pointer: Int? = none  // The pointer of the latest press, if that's being ignored.

// This hears each part of a press before the control that's under it does.
pub fn listen() {
  window.on_pointerdown(event => begin(event), capture: true)
  window.on_pointerup(event => hear(event, @ignored_pointer == event.pointer_id), capture: true)
  window.on_keydown(_ => @latest_spot = none, capture: true)

  // A click ends its press. One with no count is a key's or a screen reader's, and had no press.
  window.on_click(
    event => if event.detail > 0 { hear(event, @ignored_pointer.take() is not none) },
    capture: true,
  )
}

fn spot_of(event: browser.PointerEvent) -> Spot { Spot { x: event.client_x, y: event.client_y } }

fn begin(event: browser.PointerEvent) {
  settle()  // On a busy page, there may have been no frame since the last press.
  @ignored_pointer = if is_paused(spot_of(event)) { event.pointer_id } else { none }
  @latest_spot = spot_of(event)
  hear(event, @ignored_pointer is not none)
}

fn is_paused(spot: Spot) -> Bool {
  if @watched?.spot.is_near(spot) == true { return true }
  if not @paused_spots.any(paused => paused.is_near(spot)) { return false }
  grid = find_grid() else return false

  // A player who has done something else meanwhile has seen the buttons, and may use them.
  spot.is_in(grid.box) or @latest_spot?.is_near(spot) == true
}

fn hear(event: browser.PointerEvent, is_ignored: Bool) {
  if is_ignored {
    event.stop_propagation()
    event.prevent_default()
  } else if @watched is none {
    @watched = Press { spot: spot_of(event), grid: find_grid() }
    watch()
  }
}

// A grid that's behind a dialog comes up when the dialog closes.
fn find_grid() -> Grid? {
  if page.exists("dialog[open]") { return none }
  selector = if page.exists("#pad") { "#pad" } else { "#table .light-table" }
  Grid { selector, box: try page.rect(selector) }
}

action watch() {
  restart if running

  while @watched is not none {
    _ = await Window.next_frame()
    settle()
  }
}

// A press that opens a job is watched until the job has come.
fn settle() {
  press = @watched else return
  if page.exists("#fetching") { return }
  @watched = none
  if find_grid() is some(grid) and press.grid != grid { pause_at(press.spot) }
}

action pause_at(spot: Spot) {
  overlap if running

  @paused_spots.push(spot)
  await sleep(pause)
  _ = @paused_spots.remove(0)  // Every pause is as long, so they end in order.
}
