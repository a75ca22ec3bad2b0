import random
import ./jobs
import ./samples { marks_of, three_answers }
import ./notation

test "a mistake comes first, then a deduction, and then the flags" {
  puzzle = three_answers()
  expect hint_for(puzzle, marks_of("___ ___ _#_")) == :mistake(7, :guessed)
  expect hint_for(puzzle, marks_of("#__ ___ ___"))?.squares() == [1, 2]
  expect hint_for(puzzle, marks_of("### ... ?__")) == :nothing_forced([7, 8])
  expect hint_for(puzzle, marks_of("### ... ???")) is none
}

test "hints lead to the right marks on every order, from an empty grid or a muddled one" {
  set_time_limit(120s)
  puzzle = (jobs.find("{each(1..=18)}") else panic("no such order")).puzzle
  right = survey.right_marks(puzzle)
  var rng = random.new(1)
  for tenths in 0..10 {
    var marks =
      right.map(_ => if rng.below(10) < tenths { Mark.all[rng.below(4)] } else { Mark.blank })
    while hint_for(puzzle, marks) is some(hint) {
      hint.follow(edit marks)
      expect hint.squares().all(square => marks[square] == :blank or marks[square] == right[square])
    }

    expect marks == right
  }
}

test "a forced square that no deduction finds isn't called unforced" {
  puzzle = notation.read_board("3 / x11=4 #01=3 #21=5 / r c")
  expect right_marks(puzzle) == marks_of("?.? ?#? ###")
  expect hint_for(puzzle, marks_of("___ _#_ ###")) == :unexplained(1, :clear)
  expect hint_for(puzzle, marks_of("_._ _#_ ###")) == :nothing_forced([0, 2, 3, 5])
}
