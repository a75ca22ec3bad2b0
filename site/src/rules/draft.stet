// The extra clue, as it's chosen, placed, numbered and tested.
import ./board { Board, is_offered }
import ./clue { Clue, Kind, Place }

pub type State = empty | held(Kind) | placed(Place) | numbered(Clue) | tested(Clue)

fn State.clue(self) -> Clue? {
  if self is :numbered(extra) | :tested(extra) { extra } else { none }
}

fn State.place(self) -> Place? {
  if self is :placed(place) { place } else { @clue()?.place }
}

fn State.kind(self) -> Kind? {
  if self is :held(kind) { kind } else { @place()?.kind }
}

// Whatever a handler asks for, the blank is from the board's tray, and its place fits the grid.
pub type Draft { pub readonly puzzle: Board, pub readonly state: State }
  claim match @state {
    :empty => true
    :held(kind) => @puzzle.tray.has(kind)
    :placed(place) => is_offered(@puzzle, place)
    :numbered(extra) | :tested(extra) => is_offered(@puzzle, extra.place)
  }
  claim every method { @puzzle == old @puzzle }

pub fn Draft.new(puzzle: Board) -> Draft {
  claim result.puzzle == puzzle and result.state == :empty

  Draft { puzzle, state: :empty }
}

// A job that's been mended opens on its latest repair.
pub fn Draft.resume(puzzle: Board, found: [Clue]) -> Draft {
  claim result.puzzle == puzzle
  claim if found.last() is some(latest) and puzzle.repairs.has(latest) {
    result.state == :tested(latest)
  } else {
    result.state == :empty
  }

  if found.last() is some(latest) and puzzle.repairs.has(latest) {
    return Draft { puzzle, state: :tested(latest) }
  }

  Draft(puzzle)
}

pub fn Draft.kind(self) -> Kind? { @state.kind() }

pub fn Draft.place(self) -> Place? { @state.place() }

pub fn Draft.clue(self) -> Clue? { @state.clue() }

pub fn Draft.tested_clue(self) -> Clue? {
  if @state is :tested(extra) { extra } else { none }
}

pub fn Draft.choose(edit self, kind: Kind) {
  claim if @puzzle.tray.has(kind) { @kind() == kind }
  claim if not @puzzle.tray.has(kind) or old @kind() == kind { @state == old @state }

  if @puzzle.tray.has(kind) and @kind() != kind { @state = :held(kind) }
}

// The clue keeps its number, unless the new place hasn't that many squares.
pub fn Draft.move_to(edit self, place: Place) {
  claim if is_offered(@puzzle, place) { @place() == place } else { @state == old @state }

  if not @puzzle.tray.has(place.kind) or not place.fits(@puzzle.side) { return }
  if @clue() is some(extra) and extra.count <= place.squares(@puzzle.side).size {
    @state = :numbered(Clue { place, count: extra.count })
  } else {
    @state = :placed(place)
  }
}

pub fn Draft.number(edit self, count: Size) {
  claim if old @place() is some(place) {
    @state == :numbered(Clue { place, count })
  } else {
    @state == old @state
  }

  place = @place() else return
  @state = :numbered(Clue { place, count })
}

// Gives the clue to judge, if it's finished.
pub fn Draft.submit(edit self) -> Clue? {
  claim result == old @clue() and result == @tested_clue()
  claim if result is some(extra) { is_offered(@puzzle, extra.place) }

  finished = try @clue()
  @state = :tested(finished)
  finished
}

// Takes the draft one step toward a repair that hasn't been `found`, and keeps as much of it as it
// can. Another tab may have found the last of them, and then any repair will do.
pub fn Draft.nudge(edit self, found: [Clue]) {
  // The hint is true: the draft can now be finished as a repair, and as a new one if there is one.
  claim any repair in @puzzle.repairs {
    leads_to(@state, repair) and is_wanted(@puzzle, found, repair)
  }

  // Each further hint gives more away, so the third gives a whole repair.
  claim every repair in @puzzle.repairs {
    if leads_to(old @state, repair) and is_wanted(@puzzle, found, repair) {
      if old @state is :held(kind) {
        @state is :placed(place) and place.kind == kind
      } else {
        @state is :numbered(extra) and extra.place == repair.place
      }
    }
  }

  unfound = @puzzle.repairs.filter(repair => not found.has(repair))
  wanted = if unfound.is_empty() { @puzzle.repairs } else { unfound }
  if wanted.first_where(repair => @clue() == repair) is some(repair) {
    @state = :numbered(repair)
  } else if wanted.first_where(repair => @place() == repair.place) is some(repair) {
    @state = :numbered(repair)
  } else if wanted.first_where(repair => @kind() == repair.place.kind) is some(repair) {
    @state = :placed(repair.place)
  } else if wanted.first() is some(repair) {
    @state = :held(repair.place.kind)
  }
}

pub spec fn leads_to(hinted: State, repair: Clue) -> Bool {
  hinted == :held(repair.place.kind)
    or hinted == :placed(repair.place)
    or hinted == :numbered(repair)
}

pub spec fn is_wanted(puzzle: Board, found: [Clue], repair: Clue) -> Bool {
  not found.has(repair) or every other in puzzle.repairs { found.has(other) }
}
