// The Puzzle Repair Shop. The address names the job that's on the bench, as in "?job=3".
import router
import site
import ./bench/bench { Bench }
import ./room { Room }
import ./shop { Shop }

const config = site.Config { base: "./" }

view Page() {
  if router.query("job") is some(id) { <Bench key={id} id={id}/> } else { <Room><Shop/></Room> }
}
