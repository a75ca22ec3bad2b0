// Where on the screen a press lands.
import page { Rect }

// Two presses are near each other if they're within this many pixels.
const reach = 20.0

// In pixels, from the screen's top left corner.
pub data ScreenPoint { x: F64, y: F64 }

pub fn ScreenPoint.is_near(self, other: ScreenPoint) -> Bool {
  (@x - other.x).hypot(@y - other.y) <= reach
}

pub fn ScreenPoint.is_in(self, box: Rect) -> Bool {
  box.x <= @x <= box.x + box.width and box.y <= @y <= box.y + box.height
}
