// Puts a hint into words. Each clue is shown in the color that it has on the grid.
import ../drawing/grid { ClueIcon, Highlight }
import ../rules/board { Board }
import ../rules/clue { Clue }
import ../rules/deduction { Deduction }
import ../rules/hints { Hint }
import ../rules/survey { Slip, Standing }
import ../wording
import ./look { Look }

table complaint(slip: Slip) -> Str {
  :reversed   => "is forced, but the other way."
  :guessed    => "isn't forced. Another answer has it the other way."
  :overlooked => "is flagged, but it's the same in every answer."
}

// A hint `is_traced` while the paper has its supposition and its steps.
pub view HintNote(
  puzzle: Board,
  hint: Hint,
  can_trace: Bool,
  is_traced: Bool,
  edit looking: Look?,
  on.follow,
  on.trace,
  on.rule_out,
) {
  names = hint.squares().map(square => wording.square_name(puzzle.side, square)).join("; ")

  <div class="slip hint" on.click={@looking = none}>
    <p>
      match hint {
        :mistake(_, slip) => "The ringed square {complaint(slip)}"
        :unexplained(_, mark) => "The ringed square is {mark.meaning} in every answer."
        :nothing_forced(_) => "That's as far as logic goes. Whatever is left can go either way."
        :step(step) => <Reasoning
          clues={puzzle.clues}
          step={step}
          is_traced={is_traced}
          looking={edit @looking}
        />
      }
    </p>
    <span class="sr-only">"Ringed: {names}."</span>
    <button
      class="small"
      class.primary={is_traced}
      on.click={if is_traced { on.rule_out() } else { on.follow() }}
    >
      if is_traced {
        "Rule it out"
      } else if hint is :mistake(_, _) {
        "Rub it out"
      } else {
        "Mark it for me"
      }
    </button>
    if can_trace and not is_traced {
      <button class="small" on.click={on.trace()}>"Trace it"</button>
    }
  </div>
}

view Reasoning(clues: [Clue], step: Deduction, is_traced: Bool, edit looking: Look?) {
  match step.reason {
    :satisfied(only) => {
      <Picture printed={clues[only]} color={:blue} looking={edit @looking}/>
      " needs no more shading, so what it has left is clear."
    }
    :starved(only) => {
      <Picture printed={clues[only]} color={:blue} looking={edit @looking}/>
      " can only reach its number if what it has left is shaded."
    }
    :overlap(needy, needed, limiter, allowed) => {
      <Picture printed={clues[needy]} color={:blue} looking={edit @looking}/>
      " still needs {needed}, "
      if step.shaded.is_empty() { "all from squares that it shares with " } else { "but " }
      <Picture printed={clues[limiter]} color={:violet} looking={edit @looking}/>
      {overlap_ending(step, allowed)}
    }
    :dead_end(chain, broken) => {
      (wrong, right) = if step.shaded.is_empty() {
        ("shaded", "clear")
      } else {
        ("clear", "shaded")
      }
      "Suppose the ringed square were {wrong}. Fill in "
      for i, link in chain key i {
        if i > 0 { ", then " }
        <Picture printed={clues[link]} color={:violet} looking={edit @looking}/>
      }
      ", and "
      <Picture
        printed={clues[broken]}
        color={:blue}
        standing={if is_traced { :broken } else { :open }}
        looking={edit @looking}
      />
      " can't be met. So it's {right}."
    }
  }
}

// A clue in the words. It outlines its squares when it's pointed at, tapped or focused.
view Picture(printed: Clue, color: Highlight, edit looking: Look?, standing: Standing = :open) {
  live own = Look { printed, way: :hint_words }

  fn look_away() {
    if @looking == @own { @looking = none }
  }

  // It waits for the pointer to move, since a new hint may open under one that's resting.
  <button
    class="plain picture"
    on.pointermove={if not event.touch { @looking = @own }}
    on.pointerleave={if not event.touch { look_away() }}
    on.focus={@looking = @own}
    on.blur={look_away()}
    on.click={
      event.stop_propagation()
      @looking = @own
    }
  >
    <ClueIcon printed={printed} color={color} standing={standing}/>
  </button>
}

fn overlap_ending(step: Deduction, allowed: Int) -> Text {
  filled = "That fills the second clue, so what it has left elsewhere is clear."
  if step.shaded.is_empty() { return ". {filled}" }
  limit = " allows only {allowed} more where they overlap. So what the first has left elsewhere is shaded."
  if step.clear.is_empty() {
    limit
  } else {
    "{limit} The overlap fills the second, so the rest of that is clear."
  }
}
