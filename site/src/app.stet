// The Puzzle Repair Shop.
import site
import ./shop { Shop }

const config = site.Config { base: "./" }

view Page() {
  <div class="room light">
    <header class="sign">
      <a href="?"><img src="icon.svg" alt="" width="30" height="30"/>"The Puzzle Repair Shop"</a>
    </header>
    <Shop/>
  </div>
}
