// Says how things stand on the tracing paper.
import ../rules/clue { Side }
import ../rules/tracing { Paper }
import ../wording

// What the player can do with the pencil as it stands, besides lifting it.
pub type Offer = rule_out

pub view PaperNote(side: Side, sheet: Paper, offer: Offer?, on.rule_out) {
  <div class="paper-note">
    <p role="status">
      if sheet.supposition() is some(first) {
        "You're supposing that {wording.square_name(side, first.square)} is {first.color().meaning}."
      } else {
        "The tracing paper is down. The first square that you pencil is your supposition."
      }
      if offer == :rule_out { " A clue can't be met." }
    </p>
    if offer == :rule_out {
      <button class="primary" on.click={on.rule_out()}>"Rule it out"</button>
    }
  </div>
}
