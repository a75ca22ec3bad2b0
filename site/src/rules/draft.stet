// The extra clue, as it's chosen, placed, numbered and tested.
import ./clue { Clue, Kind, Place, Side }

pub type Draft = empty | held(Kind) | placed(Place) | numbered(Clue) | tested(Clue)

pub fn Draft.clue(self) -> Clue? {
  if self is :numbered(extra) | :tested(extra) { extra } else { none }
}

pub fn Draft.tested_clue(self) -> Clue? {
  if self is :tested(extra) { extra } else { none }
}

pub fn Draft.place(self) -> Place? {
  if self is :placed(place) { place } else { @clue()?.place }
}

pub fn Draft.kind(self) -> Kind? {
  if self is :held(kind) { kind } else { @place()?.kind }
}

pub fn Draft.choose(edit self, kind: Kind) {
  if @kind() != kind { self = :held(kind) }
}

// The clue keeps its number, unless the new place hasn't that many squares.
pub fn Draft.move_to(edit self, place: Place, side: Side) {
  if @clue() is some(extra) and extra.count <= place.squares(side).size {
    self = :numbered(Clue { place, count: extra.count })
  } else {
    self = :placed(place)
  }
}

pub fn Draft.number(edit self, count: Size) {
  place = @place() else return
  self = :numbered(Clue { place, count })
}

// Takes the draft one step toward one of `repairs`, and keeps as much of it as it can.
pub fn Draft.nudge(edit self, repairs: [Clue]) {
  if repairs.first_where(repair => @clue() == repair) is some(repair) {
    self = :numbered(repair)
  } else if repairs.first_where(repair => @place() == repair.place) is some(repair) {
    self = :numbered(repair)
  } else if repairs.first_where(repair => @kind() == repair.place.kind) is some(repair) {
    self = :placed(repair.place)
  } else if repairs.first() is some(repair) {
    self = :held(repair.place.kind)
  }
}
