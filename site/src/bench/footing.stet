// Turns a pointer's position on the screen into a point of the drawing.
import ../drawing/layout { Point, cell, margin }
import ../rules/clue { Side }

// Where the drawing stood on the screen at one event. It's measured from the element that heard the
// event, whose top left `corner` and `width` are known in the drawing's units and in pixels.
pub type Footing { corner: Point, width: Int, left_pixel: F64, top_pixel: F64, pixel_width: F64 }

fn measure(event: PointerEvent, corner: Point, width: Int) -> Footing {
  Footing {
    corner,
    width,
    left_pixel: event.client_x - event.x,
    top_pixel: event.client_y - event.y,
    pixel_width: event.width,
  }
}

// For an event that the whole pad heard.
pub fn Footing.of_pad(side: Side, event: PointerEvent) -> Footing {
  measure(event, Point { x: -margin, y: -margin }, layout.extent(side))
}

// For an event that one square heard.
pub fn Footing.of_square(side: Side, square: Size, event: PointerEvent) -> Footing {
  measure(event, layout.top_left(side, square), cell)
}

// Where the pointer is, in this event or a later one, however far from the drawing that is.
pub fn Footing.point_of(self, event: PointerEvent) -> Point {
  Point {
    x: @corner.x + @units(event.client_x - @left_pixel),
    y: @corner.y + @units(event.client_y - @top_pixel),
  }
}

fn Footing.units(self, pixels: F64) -> Int {
  (pixels * F64(@width) / @pixel_width).floor().to_int() else panic("what's pointed at has a width")
}
