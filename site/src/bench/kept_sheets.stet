// The answers that the player has kept. These are in plain ink and in the player's own order, since
// a sheet's tint or letter would say where it comes among the answers that haven't been found.
import icons { Icon }
import ../drawing/grid { Lines, SignIcon }
import ../drawing/layout { cell }
import ../rules/clue { Shading, Side, all_squares }
import ../wording

pub view KeptSheets(side: Side, answers: [Shading], is_tracing: Bool, on.flag) {
  <section id="kept" class="kept" aria-label="Kept answers">
    if answers.size > 1 {
      <div class="differences">
        <p class="aside"><SignIcon/>" shows where your sheets differ."</p>
        if not is_tracing {
          <button class="small" on.click={on.flag()}>
            <Icon name={icons.flag}/>"Flag what differs"
          </button>
        }
      </div>
    }
    <ol>
      for i, answer in answers key i {
        <li><Sheet side={side} number={i + 1} answer={answer}/>"{i + 1}"</li>
      }
    </ol>
  </section>
}

view Sheet(side: Side, number: Int, answer: [Bool]) {
  length = side * cell
  shaded = all_squares(side).filter(square => answer[square])

  <svg
    viewBox="-4 -4 {length + 8} {length + 8}"
    role="img"
    aria-label={wording.sheet_name(side, number, shaded)}
  >
    <rect width={length} height={length} fill="#fff"/>
    <path class="ink" d={layout.area_path(side, shaded)}/>
    <Lines side={side}/>
  </svg>
}
