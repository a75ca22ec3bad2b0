// Says how many marks of each kind are wrong, but not where, which is left to a hint.
import ../rules/board { Board }
import ../rules/survey { Mark, Slip }

fn complaint(slip: Slip, count: Int) -> Text {
  match slip {
    :reversed => "{count.with_noun("forced square has", "forced squares have")} the wrong color."
    :guessed => "{count.with_noun("square", "squares")} that you settled can go either way."
    :overlooked => "{count.with_noun("flagged square is", "flagged squares are")} really forced."
  }
}

pub view CheckNote(puzzle: Board, marks: [Mark]) {
  <div class="slip bad check">
    <h2>"Not quite."</h2>
    for (slip, count) in survey.slip_counts(puzzle, marks) key slip {
      <p>{complaint(slip, count)}</p>
    }
  </div>
}
