// Drawing on the grid in the same way, whether that's in marks or in pencil.
part of work

pub type Layer = marks(List<Mark>) | pencil(Paper)

// What the pens, Wipe and Undo work on: the pencil while the paper is down, and else the marks.
pub fn Work.top_layer(self) -> Layer {
  if @paper is some(paper) { :pencil(paper) } else { :marks(@marks) }
}

pub fn Work.set_layer(edit self, layer: Layer) {
  match layer {
    :marks(marks) => @set_marks(marks)
    :pencil(paper) => @set_paper(copy paper)
  }
}

// Pencil has to keep off the colors in `marks_below`.
pub fn Layer.draw(edit self, square: Size, mark: Mark, marks_below: [Mark]) {
  match edit self {
    :marks(marks) => marks[square] = mark
    :pencil(paper) => paper.draw(marks_below, square, mark)
  }
}

pub fn Layer.wipe(edit self) {
  match edit self {
    :marks(marks) => marks.fill(:blank)
    :pencil(paper) => paper.pencil.clear()
  }
}

// For a change that waits until the paper is lifted.
pub fn Layer.change_marks(edit self, make_change: fn(edit List<Mark>)) {
  if edit self is :marks(marks) { make_change(edit marks) }
}
