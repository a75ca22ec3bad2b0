// Where an arrow key leads, among `count` things that are laid out `width` to a row. It stops at
// the edges, and gives none for any other key. Alt+Left and the like are the browser's.
pub fn step(event: KeyEvent, from: Size, width: Size, count: Size) -> Size? {
  if event.ctrl or event.meta or event.alt { return none }
  match event.key {
    "ArrowLeft" => if from % width > 0 { from - 1 } else { from }
    "ArrowRight" => if from % width < width - 1 { from + 1 } else { from }
    "ArrowUp" => if from >= width { from - width } else { from }
    "ArrowDown" => if from + width < count { from + width } else { from }
    else => none
  }
}
