// The rules and the keys.
import widgets/dialog
import widgets/shortcuts
import ./bench/commands
import ./drawing/grid { SignIcon }
import ./drawing/legend { Legend }
import ./rules/clue { Kind }

pub view Help(on.close) {
  <dialog.Dialog class="help paper" aria-label="How to play" on.close={on.close()}>
    <header><h2>"How to play"</h2><button on.click={on.close()}>"Close"</button></header>
    <div class="pages">
      <div><Rules/><Legend kinds={Kind.all}/><Scoring/></div>
      <div><Controls/><Tracing/></div>
    </div>
  </dialog.Dialog>
}

view Rules() {
  <h3>"1. Survey it"</h3>
  <p>
    "An answer shades squares so that every clue's number is exact. There's no other rule. "
    "Shade or clear each square that's the same in all the answers, and flag the rest."
  </p>
  <h3>"2. Hold it to the light"</h3>
  <p>
    "When your marks are right, every answer appears as a tinted sheet. There are two to eight."
  </p>
  <h3>"3. Mend it"</h3>
  <p>
    "Take a blank from the tray, place it and number it. Any clue that leaves exactly one answer is "
    "accepted. There's always a repair, but some blanks may be no use."
  </p>
}

view Scoring() {
  <h3>"Stars"</h3>
  <p>
    "You get one if your first check passes, one if your first repair holds, and one for taking no hints."
  </p>
}

view Controls() {
  <h3>"Marking"</h3>
  <p>
    "Click or drag to use a pen, and do it again to rub out. A right-click clears. "
    "Point at a clue to see its squares. In a hint's words, you can tap it too."
  </p>
  <p>
    "On the grid, the arrow keys move, " <kbd>"S"</kbd> " shades, " <kbd>"C"</kbd> " clears, "
    <kbd>"F"</kbd> " flags and " <kbd>"Delete"</kbd> " rubs out. "
    <kbd>"N"</kbd> " outlines the next clue that counts your square."
  </p>
  <shortcuts.Sheet commands={commands.keys}/>
}

view Tracing() {
  <h3>"Tracing paper"</h3>
  <p>
    <b>"Trace"</b>
    " lays paper over your marks, for free. Pencil any square that you haven't shaded or "
    "cleared, and the clues count both. "
    <b>"Lift"</b>
    " throws the pencil away. Flags, checks and "
    "new hints wait until then."
  </p>
  <p>
    "The square that's been pencilled longest is your supposition, and has a green frame. If the "
    "pencil turns a clue red, " <b>"Rule it out"</b> " marks that square with the other color. It "
    "trusts your reasoning. When a hint supposes something, " <b>"Trace it"</b> " pencils it in."
  </p>
  <p>
    "If every square has a color and every clue is met, you can " <b>"Keep this answer"</b>
    " and alter it into another. Where two of them differ, "
    <SignIcon/>
    " shows that the square goes "
    "both ways. Lift the paper, and " <b>"Flag what differs"</b> " flags those squares."
  </p>
  <p>
    "Press a kept sheet to put that answer back on the paper, in place of any pencil. Pencil can't "
    "cover a mark, so first rub out or flag any that has the other color."
  </p>
}
