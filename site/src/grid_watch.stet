// Notices when a press brings a grid up or moves it, and remembers where that press was for half a
// second. double_press.stet decides what to ignore meanwhile.
import page { Rect }
import ./landmarks
import ./screen_point { ScreenPoint }

const pause = 500ms

// The pad or the light table, and where it is on the screen.
pub data Grid { id: Text, box: Rect }

// A press whose effect isn't known yet, and the grid as that press found it.
data OpenPress { point: ScreenPoint, grid: Grid? }

var open_press: OpenPress? = none
var recent_movers: List<ScreenPoint> = []  // The presses that have just moved a grid, oldest first.

// A grid that's behind a dialog doesn't count, so it comes up when the dialog closes.
pub fn grid_in_front() -> Grid? {
  if page.exists("dialog[open]") { return none }
  id = if page.exists("#{landmarks.pad}") { landmarks.pad } else { landmarks.light_table }
  Grid { id, box: try page.rect("#{id}") }
}

// First, before a press has had its effect, this notes where the grid is.
pub fn measure_before(point: ScreenPoint) {
  if @open_press is not none { return }
  @open_press = OpenPress { point, grid: grid_in_front() }
  compare_at_next_frame()
}

action compare_at_next_frame() {
  restart if running

  while @open_press is not none {
    _ = await Window.next_frame()
    compare_now()
  }
}

// Then this sees whether the grid is still there. A press that opens a job stays open until the job
// has come.
pub fn compare_now() {
  press = @open_press else return
  if page.exists("#{landmarks.fetching}") { return }
  @open_press = none
  if grid_in_front() is some(grid) and press.grid != grid { remember_mover(press.point) }
}

action remember_mover(point: ScreenPoint) {
  overlap if running

  @recent_movers.push(point)
  await sleep(pause)
  _ = @recent_movers.remove(0)  // Every pause is as long, so they end in order.
}

// Whether a press near here may yet bring a grid up.
pub fn is_awaiting_grid(point: ScreenPoint) -> Bool { @open_press?.point.is_near(point) == true }

// Whether a press near here has just brought a grid up or moved it.
pub fn has_just_moved_grid(point: ScreenPoint) -> Bool {
  @recent_movers.any(mover => mover.is_near(point))
}
