// Chooses what to tell a player who is stuck in the survey.
import ./board { Board }
import ./clue
import ./deduction { Deduction }
import ./reasons { breaks, colored, is_explained, lacks, left }
import ./solver { Quota }
import ./survey { Mark, Slip, are_right_so_far, is_slip, right_mark, right_marks }
import ./tracing { Paper, Pencilled, is_red, lies_on, takes_pencil }

pub type Hint =
  | mistake(square: Size, slip: Slip)
  | step(Deduction)
  // All the answers agree on this square, though no deduction shows it.
  | unexplained(square: Size, mark: Mark)
  // These squares are still unmarked, and each can go either way.
  | nothing_forced(squares: List<Size>)

// What each kind of hint tells the player, who has made these marks.
pub spec fn is_true(hint: Hint, puzzle: Board, marks: [Mark]) -> Bool {
  match hint {
    :mistake(square, slip) => square < marks.size and is_slip(puzzle, square, marks[square], slip)
    :step(step) => (every square in step.shaded { awaits(puzzle, marks, square, :shaded) })
      and (every square in step.clear { awaits(puzzle, marks, square, :clear) })
    :unexplained(square, mark) => mark != :either and awaits(puzzle, marks, square, mark)
    :nothing_forced(squares) => (every square in squares { awaits(puzzle, marks, square, :either) })
      and (every square, mark in marks { mark != :blank or squares.has(square) })
  }
}

// The square is unmarked, and this is the mark that it deserves.
pub spec fn awaits(puzzle: Board, marks: [Mark], square: Size, mark: Mark) -> Bool {
  square < puzzle.side * puzzle.side
    and marks.get(square) == :blank
    and right_mark(puzzle, square) == mark
}

// Gives none if every mark is right. A mistake comes first, since no reasoning from it is sound.
pub fn hint_for(puzzle: Board, marks: [Mark]) -> Hint? {
  claim terminates
  claim if result is some(hint) { is_true(hint, puzzle, marks) and hint.squares().size >= 1 }
  claim (result is none) == (marks == right_marks(puzzle))
  claim (result is some(:mistake(_, _))) == not are_right_so_far(puzzle, marks)
  claim if result is some(:step(step)) {
    is_explained(step, puzzle.clues.map(printed => board.quota_of(puzzle.side, printed)), marks)
  }

  if survey.slips(puzzle, marks).first() is some((square, slip)) { return :mistake(square, slip) }
  quotas = puzzle.clues.map(printed => board.quota_of(puzzle.side, printed))
  if deduction.next_step(quotas, marks, :what_if) is some(step) {
    prove marks[(step.shaded + step.clear)[0]] == :blank
    return :step(step)
  }

  unmarked = clue.all_squares(puzzle.side).filter(square => marks[square] == :blank)
  if unmarked.first_where(square => right_mark(puzzle, square) != :either) is some(square) {
    return :unexplained(square, right_mark(puzzle, square))
  }

  if unmarked.is_empty() { none } else { :nothing_forced(unmarked) }
}

// The squares that the hint is about.
pub fn Hint.squares(self) -> List<Size> {
  match self {
    :mistake(square, _) | :unexplained(square, _) => [square]
    :step(step) => step.shaded + step.clear
    :nothing_forced(squares) => squares
  }
}

// Does what the hint says. A mistake is only rubbed out.
pub fn Hint.follow(self, edit marks: [Mark]) {
  claim every square, was in old marks {
    marks[square] == if @squares().has(square) { advised_mark(self, square) } else { was }
  }

  match self {
    :mistake(square, _) => marks[square] = :blank
    :step(step) => step.apply(edit marks)
    :unexplained(square, mark) => marks[square] = mark
    :nothing_forced(squares) => for square in squares { marks[square] = :either }
  }
}

pub spec fn advised_mark(hint: Hint, square: Size) -> Mark {
  match hint {
    :mistake(_, _) => :blank
    :step(step) => if step.clear.has(square) { :clear } else { :shaded }
    :unexplained(_, mark) => mark
    :nothing_forced(_) => :either
  }
}

// Following a hint always changes a mark, and only from wrong to blank or from blank to right. So
// hints alone finish any survey, in at most two for each square.
pub fn following_a_hint_helps(puzzle: Board, marks: [Mark]) -> ProofOnly<Bool> {
  claim result

  hint = hint_for(puzzle, marks) else return proof_only(marks == right_marks(puzzle))
  var followed = marks.list()
  hint.follow(edit followed)
  prove followed[hint.squares()[0]] != marks[hint.squares()[0]]
  proof_only(
    followed != marks and every square,
    was in marks {
      followed[square] == was
        or (was == :blank and followed[square] == right_mark(puzzle, square))
        or (was != right_mark(puzzle, square) and followed[square] == :blank)
    },
  )
}

// Whether the hint is still of use, once the player has changed the mark on `changed`.
pub fn Hint.outlasts(self, changed: Size, marks: [Mark]) -> Bool {
  if self is :mistake(_, _) or not @squares().has(changed) { return false }
  var followed = marks.list()
  @follow(edit followed)
  followed != marks
}

// The clue that settles a step, and the clues that help it, by their positions.
pub fn Hint.clues(self) -> (Size?, List<Size>) {
  :step(step) = self else return (none, [])
  match step.reason {
    :satisfied(only) | :starved(only) => (only, [])
    :overlap(needy, _, limiter, _) => (needy, [limiter])
    :dead_end(chain, broken) => (broken, chain)
  }
}

// The paper with the hint's supposition and its steps pencilled in. It's none if the hint makes no
// supposition, or if that square has been given a color since.
pub fn Hint.traced(self, puzzle: Board, marks: [Mark]) -> Paper? {
  require marks.size == puzzle.side * puzzle.side

  // The clue that can't be met is red, and ruling out the supposition gives what the hint advises.
  claim if self is :step(step)
      and step.reason is :dead_end(_, broken)
      and is_explained(
        step,
        puzzle.clues.map(printed => board.quota_of(puzzle.side, printed)),
        marks,
      )
      and takes_pencil(marks, @squares()[0]) {
    result is some(paper)
      and broken < puzzle.clues.size
      and is_red(puzzle.clues[broken], puzzle.side, paper.over(marks))
      and paper.supposition() is some(first)
      and first.square == @squares()[0]
      and first.is_shaded == (advised_mark(self, first.square) == :clear)
  }

  :step(step) = self else return none
  :dead_end(chain, _) = step.reason else return none
  square = try @squares().first()
  if not takes_pencil(marks, square) { return none }

  quotas = puzzle.clues.map(printed => board.quota_of(puzzle.side, printed))
  supposed = Paper { pencil: [Pencilled { square, is_shaded: step.shaded.is_empty() }] }
  prove supposed.over(marks) == marks.with_item_at(square, supposed.pencil[0].color())
  done = try filled_in(supposed, quotas, marks, chain)
  prove every printed in puzzle.clues {
    is_red(printed, puzzle.side, done.over(marks))
      == is_unmet(board.quota_of(puzzle.side, printed), done.over(marks))
  } by {
    colors_add_up(printed.place.squares(puzzle.side), done.over(marks))
  }

  done
}

// Pencils what each clue of the chain forces, in turn. It's none if one of them forces nothing.
fn filled_in(paper: Paper, quotas: [Quota], marks: [Mark], chain: [Size]) -> Paper? {
  proved require every quota in quotas { deduction.is_on_grid(quota, marks.size) }
  proved require lies_on(paper, marks) and paper.pencil.size >= 1
  decreases chain.size
  claim if result is some(done) { done.supposition() == paper.supposition() }
  claim every broken: Size {
    if breaks(quotas, paper.over(marks), chain, broken) {
      result is some(done) and breaks(quotas, done.over(marks), [], broken)
    }
  }

  link = chain.first() else return paper
  forced = try deduction.forced_by(link, quotas[link], paper.over(marks))
  is_shaded = forced.clear.is_empty()
  squares = if is_shaded { forced.shaded } else { forced.clear }
  next = Paper { pencil: paper.pencil + squares.map(square => Pencilled { square, is_shaded }) }
  prove lies_on(next, marks)
  prove next.over(marks)
    == colored(paper.over(marks), squares, if is_shaded { :shaded } else { :clear })
  filled_in(next, quotas, marks, chain[1..])
}

// A hint speaks of what a clue lacks, where the grid goes by what it has.
spec fn is_unmet(quota: Quota, colors: [Mark]) -> Bool {
  lacks(quota, colors) < 0 or lacks(quota, colors) > left(quota, colors).size
}

proof fn colors_add_up(squares: [Size], colors: [Mark]) {
  require every square in squares { square < colors.size }
  claim squares.count(square => colors.get(square) != :clear)
    == squares.count(square => colors.get(square) == :shaded)
      + squares.count(square => colors.get(square) == :blank or colors.get(square) == :either)

  if squares.size > 0 { colors_add_up(squares[1..], colors) }
}
