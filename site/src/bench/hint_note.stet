// Puts a hint into words. Each clue is shown in the color that it has on the grid.
import ../drawing/grid { ClueIcon }
import ../rules/board { Board }
import ../rules/clue { Clue }
import ../rules/deduction { Deduction }
import ../rules/hints { Hint }
import ../rules/survey { Slip }
import ../wording

table complaint(slip: Slip) -> Str {
  :reversed   => "is forced, but the other way."
  :guessed    => "isn't forced. Another answer has it the other way."
  :overlooked => "is flagged, but it's the same in every answer."
}

pub view HintNote(puzzle: Board, hint: Hint, on.follow) {
  names = hint.squares().map(square => wording.square_name(puzzle.side, square)).join("; ")

  <div class="slip hint">
    <p>
      match hint {
        :mistake(_, slip) => "The ringed square {complaint(slip)}"
        :unexplained(_, mark) => "The ringed square is {mark.meaning} in every answer."
        :nothing_forced(_) => "That's as far as logic goes. Whatever is left can go either way."
        :step(step) => <Reasoning clues={puzzle.clues} step={step}/>
      }
    </p>
    <span class="sr-only">"Ringed: {names}."</span>
    <button class="small" on.click={on.follow()}>
      if hint is :mistake(_, _) { "Rub it out" } else { "Mark it for me" }
    </button>
  </div>
}

view Reasoning(clues: [Clue], step: Deduction) {
  match step.reason {
    :satisfied(only) => {
      <ClueIcon printed={clues[only]} color={:blue}/>
      " needs no more shading, so what it has left is clear."
    }
    :starved(only) => {
      <ClueIcon printed={clues[only]} color={:blue}/>
      " can only reach its number if what it has left is shaded."
    }
    :overlap(needy, needed, limiter, allowed) => {
      <ClueIcon printed={clues[needy]} color={:blue}/>
      " still needs {needed}, "
      if step.shaded.is_empty() { "all from squares that it shares with " } else { "but " }
      <ClueIcon printed={clues[limiter]} color={:violet}/>
      {overlap_ending(step, allowed)}
    }
    :dead_end(chain, broken) => {
      (wrong, right) = if step.shaded.is_empty() {
        ("shaded", "clear")
      } else {
        ("clear", "shaded")
      }
      "Suppose the ringed square were {wrong}. Fill in "
      for i, link in chain key i {
        if i > 0 { ", then " }
        <ClueIcon printed={clues[link]} color={:violet}/>
      }
      ", and "
      <ClueIcon printed={clues[broken]} color={:blue}/>
      " can't be met. So it's {right}."
    }
  }
}

fn overlap_ending(step: Deduction, allowed: Int) -> Text {
  filled = "That fills the second clue, so what it has left elsewhere is clear."
  if step.shaded.is_empty() { return ". {filled}" }
  limit = " allows only {allowed} more where they overlap. So what the first has left elsewhere is shaded."
  if step.clear.is_empty() {
    limit
  } else {
    "{limit} The overlap fills the second, so the rest of that is clear."
  }
}
