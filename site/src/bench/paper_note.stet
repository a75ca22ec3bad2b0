// Says how things stand on the tracing paper.
import ../rules/clue { Side }
import ../rules/tracing { Paper }
import ../wording

pub view PaperNote(side: Side, sheet: Paper) {
  <div class="paper-note">
    <p role="status">
      if sheet.supposition() is some(first) {
        "You're supposing that {wording.square_name(side, first.square)} is {first.color().meaning}."
      } else {
        "The tracing paper is down. The first square that you pencil is your supposition."
      }
    </p>
  </div>
}
