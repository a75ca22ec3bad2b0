// Says how things stand on the tracing paper.
import ../rules/clue { Side }
import ../rules/tracing { Paper }
import ../wording

// What the player can do with the pencil as it stands, besides lifting it.
pub type Offer = rule_out | keep

// Which sheet the answer on the paper is, once the player has asked to keep it.
pub data Filing { number: Int, is_repeat: Bool }

pub view PaperNote(
  side: Side,
  sheet: Paper,
  offer: Offer?,
  filing: Filing?,
  named_sheet: Size?,
  on.rule_out,
  on.keep,
) {
  <div class="paper-note">
    <p role="status">
      if filing is some(filed) {
        if filed.is_repeat {
          "That's sheet {filed.number} already."
        } else {
          "Kept as sheet {filed.number}."
        }
      } else if named_sheet is some(position) {
        // A screen reader hears this from the kept sheets.
        <span aria-hidden="true">{wording.sheet_is_on_paper(position)}</span>
      } else if offer == :keep {
        "Every clue is met."
      } else if sheet.supposition() is some(first) {
        "You're supposing that {wording.square_name(side, first.square)} is {first.color().meaning}."
        if offer == :rule_out { " A clue can't be met." }
      } else {
        "The tracing paper is down. The first square that you pencil is your supposition."
      }
    </p>
    if offer == :rule_out {
      <button class="primary" on.click={on.rule_out()}>"Rule it out"</button>
    } else if offer == :keep {
      <button class="primary" on.click={on.keep()}>"Keep this answer"</button>
    }
  </div>
}
