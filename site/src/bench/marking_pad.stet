// The grid that the player marks, by pointer or by keys. A layer of unseen buttons lies over the
// drawing, one to a square.
import ../drawing/layout
import ../drawing/survey_drawing { SurveyDrawing }
import ../landmarks
import ../rules/board { Board }
import ../rules/hints { Hint }
import ../rules/survey { Mark }
import ../rules/tracing { Paper, takes_pencil }
import ../wording
import ./arrows
import ./footing { Footing }
import ./history { Cause }
import ./look { Look }
import ./stroke { Stroke }

// A press marks one square, and one move of a drag may pass over several.
pub data Marking { squares: List<Size>, mark: Mark, cause: Cause = :press }

table mark_for_key(key: Str) -> Mark? {
  "s" or "S"              => :shaded
  "c" or "C"              => :clear
  "f" or "F"              => :either
  "Backspace" or "Delete" => :blank
  else                    => none
}

pub view MarkingPad(
  puzzle: Board,
  marks: [Mark],
  paper: Paper?,
  both_ways: [Size],
  pen: Mark,
  hint: Hint?,
  edit looking: Look?,
  on.mark: Marking,
) {
  var stroke: Stroke? = none
  var drags = 0
  var cursor: Size = 0
  live is_tracing = paper is not none

  // A drag that began in pencil mustn't go on as marks, or the other way round.
  task end_stroke {
    restart on @is_tracing

    @stroke = none
  }

  // This goes by where the pad is now. A drag that has left the pad still points to a clue at the
  // edge where it's nearest.
  fn point_to(event: PointerEvent) {
    under_pointer = Footing.of_pad(puzzle.side, event).point_of(event)
    point = layout.nearest_in_drawing(puzzle.side, under_pointer)
    if puzzle.clues.first_where(it => layout.is_on_badge(point, it.place)) is some(printed) {
      @looking = Look { printed, way: :pointer }
    } else {
      point_away()
    }
  }

  // A picture in the hint's words keeps its outline while the pointer merely crosses the grid.
  fn point_away() {
    if @looking?.way != :hint_words { @looking = none }
  }

  // Goes through the clues that count this square, and then points to none.
  fn point_to_next(square: Size) {
    counting = puzzle.clues.filter(printed => printed.place.covers(puzzle.side, square))
    next = counting.find_where(printed => @looking?.printed == printed).map(at => at + 1) else 0
    @looking = counting.get(next).map(printed => Look { printed, way: :key })
  }

  fn arrive_at(square: Size) {
    @cursor = square
    if @looking?.printed.place.covers(puzzle.side, square) == false { @looking = none }
  }

  // A hint has its outlines back when the focus leaves the grid. An arrow moves the cursor first.
  fn leave(square: Size) {
    if hint is not none and square == @cursor and @looking?.way == :key { @looking = none }
  }

  // What a pen would draw over, which on the paper is just the pencil.
  fn drawn_on(square: Size) -> Mark { paper?.color_at(square) else marks[square] }

  // A second touch of the same pen rubs its mark out.
  fn toggled(square: Size, mark: Mark) -> Mark {
    if drawn_on(square) == mark { :blank } else { mark }
  }

  fn press(square: Size, event: PointerEvent) {
    if event.button is not 0 | 2 { return }
    if @is_tracing and not takes_pencil(marks, square) { return }
    mark = toggled(square, if event.button == 2 { :clear } else { pen })
    @stroke = Stroke(puzzle.side, square, event, drawn_on(square), mark)
    @drags += 1
    on.mark(Marking { squares: [square], mark, cause: :drag(@drags) })
  }

  fn drag(event: PointerEvent) {
    var held = @stroke else return
    squares = held.follow(event).filter(square => drawn_on(square) == held.replaces)
    @stroke = held
    on.mark(Marking { squares, mark: held.mark, cause: :drag(@drags) })
  }

  // A finger's outline stays when it's lifted, but not in place of a hint that it's following.
  fn release(event: PointerEvent) {
    if event.touch and @stroke is not none and hint is not none { @looking = none }
    @stroke = none
  }

  fn type_key(square: Size, event: KeyEvent) {
    if event.ctrl or event.meta or event.alt { return }
    if arrows.step(event, square, puzzle.side, marks.size) is some(next) {
      @cursor = next
      Window.focus("square-{next}")
    } else if event.key is "n" | "N" {
      point_to_next(square)
    } else {
      on.mark(Marking { squares: [square], mark: mark_for_key(event.key) else return })
    }

    event.prevent_default()
  }

  // The guard against double presses finds the grid by its id.
  <div
    id={landmarks.pad}
    class="pad paper"
    on.pointerdown={point_to(event)}
    on.pointermove={
      point_to(event)
      drag(event)
    }
    on.pointerleave={if not event.touch { point_away() }}
    on.pointerup={release(event)}
    on.pointercancel={@stroke = none}
    on.contextmenu.prevent={}
  >
    <SurveyDrawing
      puzzle={puzzle}
      marks={marks}
      paper={paper}
      both_ways={both_ways}
      pointed={@looking?.printed}
      hint={hint}
    />
    <div
      id={landmarks.squares}
      class="squares"
      role="group"
      aria-label="Squares"
      style.inset="{layout.percent(puzzle.side, layout.margin)}%"
      style.--side={puzzle.side}
    >
      for square, mark in marks key square {
        state = wording.square_state(square, mark, paper)
        sign = if both_ways.has(square) { ", goes both ways" } else { "" }
        <button
          id="square-{square}"
          class="plain"
          aria-label="{wording.square_name(puzzle.side, square)}: {state}{sign}"
          tabindex={if square == @cursor { 0 } else { -1 }}
          on.focus={arrive_at(square)}
          on.blur={leave(square)}
          on.pointerdown={press(square, event)}
          on.keydown={type_key(square, event)}
          on.click={
            // Only a key or a screen reader clicks without a press.
            if event.click_count == 0 {
              on.mark(Marking { squares: [square], mark: toggled(square, pen) })
            }
          }
        ></button>
      }
    </div>
  </div>
}
