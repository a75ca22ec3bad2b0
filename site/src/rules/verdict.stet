// Judges an extra clue by the answers that it leaves.
import ./board { Board, is_offered, solves }
import ./clue { Clue, Place, Shading }

// Each number is a position in the board's list of answers.
pub type Verdict = mended(survivor: Size) | ambiguous(first: Size, second: Size) | impossible

// Whether a shading is an answer of the puzzle once `extra` has been added to it.
pub spec fn survives(puzzle: Board, extra: Clue, shading: [Bool]) -> Bool {
  solves(puzzle.side, puzzle.clues, shading) and extra.holds(puzzle.side, shading)
}

// The positions of the answers that agree with `extra`, in order.
pub fn survivors(puzzle: Board, extra: Clue) -> List<Size> {
  claim result.size == puzzle.answers.count(answer => extra.holds(puzzle.side, answer))
  claim every position in result { position < puzzle.answers.size }
  claim every position, answer in puzzle.answers {
    result.has(position) == extra.holds(puzzle.side, answer)
  }

  claim every i in 1..result.size { result[i - 1] < result[i] }

  var positions = List<Size>()
  for position, answer in puzzle.answers {
    if extra.holds(puzzle.side, answer) { positions.push(position) }
  }

  positions
}

// These claims are about every shading of the grid, and not only those on the board's list.
pub fn judge(puzzle: Board, extra: Clue) -> Verdict {
  claim terminates
  claim never panics
  claim if result is :mended(survivor) {
    survivor < puzzle.answers.size and every shading: Shading {
      survives(puzzle, extra, shading) == (shading == puzzle.answers[survivor])
    }
  }

  claim if result is :ambiguous(first, second) {
    first < second < puzzle.answers.size
      and puzzle.answers[first] != puzzle.answers[second]
      and survives(puzzle, extra, puzzle.answers[first])
      and survives(puzzle, extra, puzzle.answers[second])
  }

  claim if result is :impossible {
    every shading: Shading { not survives(puzzle, extra, shading) }
  }

  // A player who is right is never told that they're wrong.
  claim every only: Shading {
    if every shading: Shading { survives(puzzle, extra, shading) == (shading == only) } {
      result is :mended(_)
    }
  }

  // Nobody is left with a board that can't be finished.
  claim if puzzle.repairs.has(extra) { result is :mended(_) }

  // A clue that a player can build is listed if it's accepted, so it's kept when it's saved.
  claim if is_offered(puzzle, extra.place) and result is :mended(_) { puzzle.repairs.has(extra) }

  // The evidence is the first two survivors, or as many as there are.
  claim result.witnesses() == survivors(puzzle, extra).first_items(2)

  match survivors(puzzle, extra) {
    [] => :impossible
    [only] => :mended(only)
    [first, second, ..] => :ambiguous(first, second)
  }
}

// The numbers that the answers give at this place, in order and without repeats.
pub fn possible_tallies(puzzle: Board, place: Place) -> List<Int> {
  claim every shading: Shading {
    if solves(puzzle.side, puzzle.clues, shading) { result.has(place.tally(puzzle.side, shading)) }
  }

  claim every count in result {
    any shading: Shading {
      solves(puzzle.side, puzzle.clues, shading) and place.tally(puzzle.side, shading) == count
    }
  }

  claim every i in 1..result.size { result[i - 1] < result[i] }

  // The explanation never lists the very number that left no answer.
  claim every count: Size {
    result.has(count) == (judge(puzzle, Clue { place, count }) != :impossible)
  }

  given = puzzle.answers.map(answer => place.tally(puzzle.side, answer))
  var tallies = List<Int>()
  for count in 0..=place.squares(puzzle.side).size {
    invariant every earlier: Int {
      tallies.has(earlier) == (0 <= earlier < count and given.has(earlier))
    }

    if given.has(count) { tallies.push(count) }
  }

  tallies
}

// The answers to show as evidence.
pub fn Verdict.witnesses(self) -> List<Size> {
  match self {
    :mended(survivor) => [survivor]
    :ambiguous(first, second) => [first, second]
    :impossible => []
  }
}
