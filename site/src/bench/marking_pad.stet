// The grid that the player marks, by pointer or by keys. A layer of unseen buttons lies over the
// drawing, one to a square.
import ../drawing/layout { Footing, Point }
import ../drawing/survey_drawing { SurveyDrawing }
import ../rules/board { Board }
import ../rules/hints { Hint }
import ../rules/survey { Mark }
import ../rules/tracing { Paper, takes_pencil }
import ../wording
import ./arrows
import ./look { Look }

// The marks of one drag share its number. A mark that's made by a key has none.
pub data Marking { square: Size, mark: Mark, drag: Int? = none }

// A drag that's under way. It only changes squares that are like the one where it began, so it can
// pass over finished work. It goes by where the grid stood at the press, since the page may jump
// when a note closes.
data Stroke {
  pointer: Int,
  replaces: Mark,
  mark: Mark,
  footing: Footing,
  first: Point,
  last: Point,
}

table mark_for_key(key: Str) -> Mark? {
  "s" or "S"              => :shaded
  "c" or "C"              => :clear
  "f" or "F"              => :either
  "Backspace" or "Delete" => :blank
  else                    => none
}

pub view MarkingPad(
  puzzle: Board,
  marks: [Mark],
  paper: Paper?,
  both_ways: [Size],
  pen: Mark,
  hint: Hint?,
  edit looking: Look?,
  on.mark: Marking,
) {
  var stroke: Stroke? = none
  var drags = 0
  var cursor: Size = 0
  live is_tracing = paper is not none

  // A drag that began in pencil mustn't go on as marks, or the other way round.
  task end_stroke {
    restart on @is_tracing

    @stroke = none
  }

  fn point_to(point: Point) {
    if puzzle.clues.first_where(it => layout.is_on_badge(point, it.place)) is some(printed) {
      @looking = Look { printed, way: :pointer }
    } else {
      point_away()
    }
  }

  // A picture in the hint's words keeps its outline while the pointer merely crosses the grid.
  fn point_away() {
    if @looking?.way != :hint_words { @looking = none }
  }

  // Goes through the clues that count this square, and then points to none.
  fn point_to_next(square: Size) {
    counting = puzzle.clues.filter(printed => printed.place.covers(puzzle.side, square))
    next = counting.find_where(printed => @looking?.printed == printed).map(at => at + 1) else 0
    @looking = counting.get(next).map(printed => Look { printed, way: :key })
  }

  fn arrive_at(square: Size) {
    @cursor = square
    if @looking?.printed.place.covers(puzzle.side, square) == false { @looking = none }
  }

  // A hint has its outlines back when the focus leaves the grid. An arrow moves the cursor first.
  fn leave(square: Size) {
    if hint is not none and square == @cursor and @looking?.way == :key { @looking = none }
  }

  fn point_of(event: PointerEvent) -> Point {
    layout.from_screen(puzzle.side, event.x, event.y, event.width)
  }

  // What a pen would draw over, which on the paper is just the pencil.
  fn drawn_on(square: Size) -> Mark { paper?.color_at(square) else marks[square] }

  // A second touch of the same pen rubs its mark out.
  fn toggled(square: Size, mark: Mark) -> Mark {
    if drawn_on(square) == mark { :blank } else { mark }
  }

  fn press(square: Size, event: PointerEvent) {
    if event.button is not 0 | 2 { return }
    if @is_tracing and not takes_pencil(marks, square) { return }
    mark = toggled(square, if event.button == 2 { :clear } else { pen })
    (left, top) = (event.client_x - event.x, event.client_y - event.y)
    footing = layout.footing(puzzle.side, square, left, top, event.width)
    first = footing.point_at(event.client_x, event.client_y)
    @stroke = Stroke {
      pointer: event.id,
      replaces: drawn_on(square),
      mark,
      footing,
      first,
      last: first,
    }

    @drags += 1
    on.mark(Marking { square, mark, drag: @drags })
  }

  fn move(event: PointerEvent) {
    point_to(point_of(event))
    held = @stroke else return
    if held.pointer != event.id { return }
    point = held.footing.point_at(event.client_x, event.client_y)
    if held.last == held.first and layout.is_within_tap(held.first, point) { return }
    @stroke = Stroke { ..held, last: point }
    for square in layout.squares_along(puzzle.side, held.last, point) {
      if drawn_on(square) == held.replaces {
        on.mark(Marking { square, mark: held.mark, drag: @drags })
      }
    }
  }

  // A finger's outline stays when it's lifted, but not in place of a hint that it's following.
  fn release(event: PointerEvent) {
    if event.touch and @stroke is not none and hint is not none { @looking = none }
    @stroke = none
  }

  fn type_key(square: Size, event: KeyEvent) {
    if event.ctrl or event.meta or event.alt { return }
    if arrows.step(event, square, puzzle.side, marks.size) is some(next) {
      @cursor = next
      Window.focus("square-{next}")
    } else if event.key is "n" | "N" {
      point_to_next(square)
    } else {
      on.mark(Marking { square, mark: mark_for_key(event.key) else return })
    }

    event.prevent_default()
  }

  <div
    id="pad"
    class="pad paper"
    on.pointerdown={point_to(point_of(event))}
    on.pointermove={move(event)}
    on.pointerleave={if not event.touch { point_away() }}
    on.pointerup={release(event)}
    on.pointercancel={@stroke = none}
    on.contextmenu.prevent={}
  >
    <SurveyDrawing
      puzzle={puzzle}
      marks={marks}
      paper={paper}
      both_ways={both_ways}
      pointed={@looking?.printed}
      hint={hint}
    />
    <div
      id="squares"
      class="squares"
      role="group"
      aria-label="Squares"
      style.inset="{layout.percent(puzzle.side, layout.margin)}%"
      style.--side={puzzle.side}
    >
      for square, mark in marks key square {
        state = wording.square_state(square, mark, paper)
        sign = if both_ways.has(square) { ", goes both ways" } else { "" }
        <button
          id="square-{square}"
          class="plain"
          aria-label="{wording.square_name(puzzle.side, square)}: {state}{sign}"
          tabindex={if square == @cursor { 0 } else { -1 }}
          on.focus={arrive_at(square)}
          on.blur={leave(square)}
          on.pointerdown={press(square, event)}
          on.keydown={type_key(square, event)}
          on.click={
            // Only a key or a screen reader clicks without a press.
            if event.click_count == 0 { on.mark(Marking { square, mark: toggled(square, pen) }) }
          }
        ></button>
      }
    </div>
  </div>
}
