// Marking the grid, and checking the marks.
part of work

pub fn Work.unmarked(self) -> Int { @marks.count(mark => mark == :blank) }

// Marks that have passed the check are final, and those under the paper can't be reached.
pub fn Work.set_marks(edit self, marks: [Mark]) {
  claim @marks == if old @is_surveyed or old @is_tracing() { old @marks } else { marks }
  claim identical(self, Work { ..old self, marks: @marks })

  if not @is_surveyed and not @is_tracing() { @marks = marks }
}

// Ends the survey if every mark is right. A check waits until the paper is lifted.
pub fn Work.check_marks(edit self, puzzle: Board) {
  claim if old @is_tracing() {
    identical(self, old self)
  } else {
    @is_surveyed == (old @marks == right_marks(puzzle))
  }

  claim @marks == old @marks and @repairs == old @repairs
  claim loses_only(old self, self, :clean_survey, not @is_surveyed and not old @is_tracing())

  if @is_tracing() { return }
  @is_surveyed = @marks == right_marks(puzzle)
  if not @is_surveyed { @has_failed_check = true }
}
