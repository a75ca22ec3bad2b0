// The frame of every screen. Each draws it for itself, so as to hear keys wherever the focus is.
import widgets/dialog
import ./help { Help }

pub view Room(children: view(), on.key: KeyEvent) {
  var shows_help = false

  <div class="room light" on.keydown={on.key(event)}>
    <header class="sign">
      <a href="?"><img src="icon.svg" alt="" width="30" height="30"/>"The Puzzle Repair Shop"</a>
      <button class="chalk small" on.click={@shows_help = true}>"How to play"</button>
    </header>
    children()
    if @shows_help { <Help on.close={@shows_help = false}/> }
    <dialog.ConfirmDialog/>
  </div>
}
