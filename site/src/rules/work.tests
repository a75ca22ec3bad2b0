import ./samples { extra, marks_of, three_answers }
import ./tracing

test "a job goes from the survey to the repair, and each slip costs its own star" {
  puzzle = three_answers()
  (slips_in_survey, slips_in_repair, asks) =
    (each(false, true), each(false, true), each(false, true))
  var work = Work { marks: marks_of("### ... #..") }
  if slips_in_survey { work.check_marks(puzzle) }
  expect work.stage() == :survey

  work.marks = marks_of("### ... ???")
  work.check_marks(puzzle)
  if slips_in_repair { _ = work.try_repair(puzzle, extra("c00=1")) }
  if asks { work.take_help() }
  expect work.stage() == :repair and work.stars() == 0

  _ = work.try_repair(puzzle, extra("c00=2"))
  expect work.stage() == :mended
  expect Star.all.map(star => not work.has_earned(star)) == [slips_in_survey, slips_in_repair, asks]
}

test "a repair that's made twice counts once" {
  var work = Work {}
  for word in ["c00=2", "c01=2", "c00=2"] { _ = work.try_repair(three_answers(), extra(word)) }
  expect work.repairs == [extra("c00=2"), extra("c01=2")]
}

test "saved work is kept if it fits the board, and otherwise put right" {
  puzzle = three_answers()
  done = Work { marks: marks_of("### ... ???"), is_surveyed: true, repairs: [extra("c00=2")] }
  expect done.fitted_to(puzzle) == done
  expect Work { ..done, repairs: [extra("c00=1")] }.fitted_to(puzzle).stage() == :repair
  expect Work { ..done, marks: marks_of("### ... ??#") }.fitted_to(puzzle).stage() == :survey
  expect Work { ..done, marks: marks_of("#") }.fitted_to(puzzle)
    == Work { marks: marks_of("___ ___ ___") }
}

// The cross isn't in the tray, and a column's clue can't stand in the second row.
test "a saved repair is dropped if it's there already, or if nobody could have made it" {
  (puzzle, stray) = (three_answers(), extra(each("c01=2", "+20=0", "c10=2")))
  expect judge(puzzle, stray) is :mended(_)
  saved = Work { marks: right_marks(puzzle), repairs: [extra("c01=2"), stray, extra("c00=2")] }
  expect saved.fitted_to(puzzle).repairs == [extra("c01=2"), extra("c00=2")]
}

test "a lost star stays lost, even if the saved marks are no use" {
  lost = Work { has_failed_check: true, has_failed_repair: true, has_had_help: true }
  expect Work { ..lost, marks: marks_of(each("", "#")) }.fitted_to(three_answers())
    == Work { ..lost, marks: marks_of("___ ___ ___") }
}

test "an unfinished survey keeps its marks, right or wrong" {
  begun = Work { marks: marks_of("#._ ?__ _#_"), has_failed_check: true }
  expect begun.fitted_to(three_answers()) == begun
}

test "a hint isn't free in a survey that has to be done again" {
  saved = Work { marks: marks_of("### ... ??#"), is_surveyed: true, repairs: [extra("c00=2")] }
  var work = saved.fitted_to(three_answers())
  work.take_help()
  expect work.stage() == :survey and work.has_had_help
}

test "marks that come after the survey has ended are ignored" {
  var work = Work {}
  work.set_marks(marks_of("### ... ???"))
  work.check_marks(three_answers())
  work.set_marks(marks_of("#__ ___ ___"))
  expect work.fitted_to(three_answers()).stage() == :repair
}

fn shaded(squares: [Size]) -> Paper {
  Paper { pencil: squares.map(square => tracing.Pencilled { square, is_shaded: true }) }
}

test "marks, checks and hints wait until the paper is lifted" {
  before = Work { marks: marks_of(each("### ... ???", "### ... ??#")) }
  var work = copy before
  work.set_paper(shaded([6]))
  work.set_marks(marks_of("___ ___ ___"))
  work.check_marks(three_answers())
  work.take_help()
  work.set_paper(none)
  expect work == before
}

test "saved pencil is dropped if it's off the grid, on a color, or there already" {
  saved = Work { marks: marks_of("#.? ___ ___"), paper: shaded([0, 9, 5, 1, 2, 5]) }
  expect saved.fitted_to(three_answers()).paper == shaded([5, 2])
}

test "saved paper is lifted if the survey is over, or was for another size of grid" {
  saved = Work {
    marks: marks_of(each("### ... ???", "____")),
    is_surveyed: true,
    paper: shaded([]),
  }

  expect saved.fitted_to(three_answers()).paper is none
}

// The bottom row of the first kept answer is "..#", and that of the second is "#..".
fn with_two_kept(marks: [Mark], paper: Paper?) -> Work {
  answers = ["### ... ..#", "### ... #.."].map(text => marks_of(text).map(mark => mark == :shaded))
  Work { marks, paper, kept: answers }
}

test "a kept answer is pencilled in reading order, on just the squares that have no color" {
  before = with_two_kept(marks_of("#?# ... _.?"), each(none, some(shaded([8, 6]))))
  var work = copy before
  work.put_back(three_answers(), 1)
  pencil = [(1, true), (6, true), (8, false)].map(((square, is_shaded)) => tracing.Pencilled {
    square,
    is_shaded,
  })

  expect work == Work { ..before, paper: Paper { pencil } }
  expect before.kept_on_paper(three_answers()) is none
  expect work.kept_on_paper(three_answers()) == 1
}

test "pencil that already shows the answer keeps its order" {
  var work = with_two_kept(marks_of("_## ... .._"), shaded([8, 0]))
  work.put_back(three_answers(), 0)
  expect work.paper == shaded([8, 0]) and work.kept_on_paper(three_answers()) == 0
}

test "marks that make the whole answer get empty paper, and only then is the answer on it" {
  var work = with_two_kept(marks_of("### ... ..#"), none)
  expect work.kept_on_paper(three_answers()) is none
  work.put_back(three_answers(), 0)
  expect work.paper == shaded([]) and work.kept_on_paper(three_answers()) == 0
}

test "a kept answer isn't put back over a mark that has the other color" {
  before = with_two_kept(marks_of("_.# ?__ ..#"), each(none, some(shaded([4]))))
  var work = copy before
  work.put_back(three_answers(), each(0, 1))
  expect work == before
  expect work.kept.map(answer => clashes(answer, work.marks)) == [[1], [1, 6, 8]]
}
