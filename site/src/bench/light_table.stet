// The puzzle under its pile of transparencies, with a spot wherever the chosen blank can go.
import ../drawing/badge { Badge }
import ../drawing/grid { Drawing, Frames, Lines, PrintedClue }
import ../drawing/layout { margin }
import ../drawing/seating
import ../drawing/transparencies { CommonInk, Letters, Stack }
import ../rules/board { Board }
import ../rules/clue { Kind, Place, Side }
import ../rules/draft { Draft }
import ../wording
import ./arrows

// `pointed` is the spot that the pointer or the focus is on. A clue that `is_fixed` can't be moved.
pub view LightTable(
  puzzle: Board,
  shown: [Size],
  extra: Draft,
  is_fixed: Bool,
  edit pointed: Place?,
  on.place: Place,
  ...div,
) {
  side = puzzle.side

  <div class="light-table" class.single={shown.size == 1} ...>
    <Drawing side={side} role="group" aria-label="Clues">
      <g aria-hidden="true">
        <CommonInk puzzle={puzzle}/>
        <Lines side={side}/>
        <Stack puzzle={puzzle} shown={shown}/>
      </g>
      if (@pointed else extra.place()) is some(place) {
        <Frames side={side} place={place}/>
      }
      for i, printed in puzzle.clues key i {
        is_shared = [@pointed, extra.place()].any(it => it?.shares_spot(printed.place) == true)
        <Seated kind={printed.place.kind} is_extra={false} is_shared={is_shared}>
          <PrintedClue printed={printed}/>
        </Seated>
      }
      if @pointed is some(place) and extra.place() != place {
        <ExtraClue class="hovering" puzzle={puzzle} place={place} count={none}/>
      }
      if extra.place() is some(place) {
        <ExtraClue class="new" puzzle={puzzle} place={place} count={extra.clue()?.count}/>
      }
    </Drawing>
    if not is_fixed and extra.kind() is some(kind) {
      <Spots
        key={kind}
        kind={kind}
        side={side}
        chosen={extra.place()}
        pointed={edit @pointed}
        on.place={on.place(value)}
      />
    }
    // This comes last, so that nothing can hide a letter.
    <div class="letters" aria-hidden="true">
      <Drawing side={side}><Letters puzzle={puzzle} shown={shown}/></Drawing>
    </div>
  </div>
}

view ExtraClue(puzzle: Board, place: Place, count: Size?, ...g) {
  at = layout.center_of(place)
  is_shared = puzzle.clues.any(printed => place.shares_spot(printed.place))

  <g transform="translate({at.x} {at.y})" ...>
    <Seated kind={place.kind} is_extra is_shared={is_shared}>
      <Badge kind={place.kind} count={count} is_extra/>
    </Seated>
  </g>
}

// Fits the badge that's in it between the letters.
view Seated(kind: Kind, is_extra: Bool, is_shared: Bool, children: view()) {
  seat = seating.seat(kind, is_extra, is_shared)

  <g
    class="seated"
    class.shared={is_shared}
    style.--right="{seat.right}px"
    style.--down="{seat.down}px"
    style.--size="{seat.percent}%"
  >
    children()
  </g>
}

// A blank is placed by a click, or by letting go of one that was dragged from the tray.
view Spots(kind: Kind, side: Side, chosen: Place?, edit pointed: Place?, on.place: Place) {
  var cursor: Size = 0
  live spots = clue.places(kind, side)

  // The spots of the previous blank may have gone from under a resting pointer.
  task forget_pointed { @pointed = none }

  fn type_key(event: KeyEvent) {
    width = @spots.count(place => place.row == 0)
    next = arrows.step(event, @cursor, width, @spots.size) else return
    event.prevent_default()
    Window.focus("spot-{next}")
  }

  <div role="group" aria-label="Places for the clue" on.keydown={type_key(event)}>
    for i, place in @spots key i {
      at = layout.center_of(place)
      <button
        id="spot-{i}"
        class="plain spot"
        class.beckoning={chosen is none}
        class.pointed={@pointed == place}
        aria-label="Place at {wording.place_name(place)}"
        aria-pressed={chosen == place}
        tabindex={if i == @cursor { 0 } else { -1 }}
        style.left="{layout.percent(side, at.x + margin)}%"
        style.top="{layout.percent(side, at.y + margin)}%"
        style.width="{layout.percent(side, layout.cell)}%"
        on.focus={(@cursor, @pointed) = (i, place)}
        on.blur={@pointed = none}
        on.pointerenter={@pointed = place}
        on.pointerleave={@pointed = none}
        on.pointerup={if event.button == 0 and not event.touch { on.place(place) }}
        on.click={on.place(place)}
      ></button>
    }
  </div>
}
