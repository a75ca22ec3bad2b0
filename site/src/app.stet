// The Puzzle Repair Shop.
import router
import site
import widgets/dialog
import ./bench/bench { Bench }
import ./shop { Shop }

const config = site.Config { base: "./" }

view Page() {
  <div class="room light">
    <header class="sign">
      <a href="?"><img src="icon.svg" alt="" width="30" height="30"/>"The Puzzle Repair Shop"</a>
    </header>
    if router.query("job") is some(id) { <Bench key={id} id={id}/> } else { <Shop/> }
    <dialog.ConfirmDialog/>
  </div>
}
