import random
import ./jobs { Job, Ticket }
import ./samples { job_of, marks_of, three_answers }
import ./setter { Grade }
import ./notation
import ./work { Work }

test "a mistake comes first, then a deduction, and then the flags" {
  puzzle = three_answers()
  expect hint_for(puzzle, marks_of("___ ___ _#_")) == :mistake(7, :guessed)
  expect hint_for(puzzle, marks_of("#__ ___ ___"))?.squares() == [1, 2]
  expect hint_for(puzzle, marks_of("### ... ?__")) == :nothing_forced([7, 8])
  expect hint_for(puzzle, marks_of("### ... ???")) is none
}

// The clue that can't be met is red, and ruling out does just what following the hint would.
fn expect_trace_to_agree(hint: Hint, puzzle: Board, marks: [Mark]) {
  paper = hint.traced(puzzle, marks) else panic("it can't be traced")
  broken = puzzle.clues[hint.clues().0 else panic("it names no clue")]
  squares = broken.place.squares(puzzle.side)
  expect survey.standing(squares, broken.count, paper.over(marks)) == :broken

  var traced = Work { marks, paper }, followed = marks.list()
  traced.rule_out(puzzle)
  hint.follow(edit followed)
  expect traced == Work { marks: followed }
}

// The shop's own boards can be reasoned out from any start, so no hint goes unexplained.
fn expect_hints_to_finish(job: Job, start: [Mark]) {
  right = right_marks(job.puzzle)
  var marks = start.list()
  while hint_for(job.puzzle, marks) is some(hint) {
    expect hint is not :unexplained(_, _)
    is_supposition = hint is :step(step) and step.reason is :dead_end(_, _)
    expect job.grade == :master or not is_supposition
    expect (hint.traced(job.puzzle, marks) is not none) == is_supposition
    if is_supposition { expect_trace_to_agree(hint, job.puzzle, marks) }

    hint.follow(edit marks)
    expect hint.squares().all(square => marks[square] == :blank or marks[square] == right[square])
  }

  expect marks == right
}

// Marks more and more of the grid, both at random and rightly.
fn expect_hints_to_finish_from_anywhere(id: Str, seed: Int) {
  job = job_of(id)
  right = right_marks(job.puzzle)
  var rng = random.new(seed)
  for tenths in 0..10 {
    muddled =
      right.map(_ => if rng.below(10) < tenths { Mark.all[rng.below(4)] } else { Mark.blank })
    expect_hints_to_finish(job, muddled)
  }

  for tenths in 1..10 {
    begun = right.map(mark => if rng.below(10) < tenths { mark } else { Mark.blank })
    expect_hints_to_finish(job, begun)
  }
}

test "hints lead to the right marks on every order, from an empty grid or a muddled one" {
  set_time_limit(120s)
  expect_hints_to_finish_from_anywhere("{each(1..=18)}", 1)
}

test "hints lead to the right marks on walk-ins of every grade, however they're begun" {
  set_time_limit(240s)
  ticket = Ticket { grade: each(Grade.all), number: each(10_000..10_012) }
  expect_hints_to_finish_from_anywhere(ticket.id(), ticket.number)
}

test "a forced square that no deduction finds isn't called unforced" {
  puzzle = notation.read_board("3 / x11=4 #01=3 #21=5 / r c")
  expect right_marks(puzzle) == marks_of("?.? ?#? ###")
  expect hint_for(puzzle, marks_of("___ _#_ ###")) == :unexplained(1, :clear)
  expect hint_for(puzzle, marks_of("_._ _#_ ###")) == :nothing_forced([0, 2, 3, 5])
}

test "a hint stays only while the player is marking its own squares" {
  row = Hint.step(Deduction { reason: :starved(0), shaded: [0, 1, 2] })
  expect row.outlasts(0, marks_of("#__ ___ ___"))
  expect not row.outlasts(2, marks_of("### ___ ___"))
  expect not row.outlasts(3, marks_of("___ .__ ___"))
  expect not Hint.mistake(0, :reversed).outlasts(0, marks_of("#__ ___ ___"))
}
