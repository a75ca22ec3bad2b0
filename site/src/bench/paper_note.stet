// Says how things stand on the tracing paper.
import ../rules/clue { Side }
import ../rules/tracing { Paper }
import ../wording

// What the player can do with the pencil as it stands, besides lifting it.
pub type Offer = rule_out | keep

// Where the answer on the paper comes among the kept ones, once the player has asked to keep it.
pub data Filing { position: Size, is_repeat: Bool }

pub view PaperNote(
  side: Side,
  paper: Paper,
  offer: Offer?,
  filing: Filing?,
  named_position: Size?,
  on.rule_out,
  on.keep,
) {
  <div class="paper-note">
    <p role="status">
      if filing is some(filed) {
        number = wording.kept_number(filed.position)
        if filed.is_repeat { "That's sheet {number} already." } else { "Kept as sheet {number}." }
      } else if named_position is some(position) {
        // A screen reader hears this from the kept answers.
        <span aria-hidden="true">{wording.kept_is_on_paper(position)}</span>
      } else if offer == :keep {
        "Every clue is met."
      } else if paper.supposition() is some(first) {
        "You're supposing that {wording.square_name(side, first.square)} is {first.color().meaning}."
        if offer == :rule_out { " A clue can't be met." }
      } else {
        "The tracing paper is down. The first square that you pencil is your supposition."
      }
    </p>
    if offer == :rule_out {
      <button class="primary" on.click={on.rule_out()}>"Rule it out"</button>
    } else if offer == :keep {
      <button class="primary" on.click={on.keep()}>"Keep this answer"</button>
    }
  </div>
}
