// The answers that the player has kept. These are in plain ink and in the player's own order, since
// a tint or a letter would say where one comes among the answers that haven't been found.
import icons { Icon }
import ../drawing/grid { Lines, SignIcon }
import ../drawing/layout { cell }
import ../drawing/paths
import ../rules/clue { Shading, Side, all_squares }
import ../wording

pub view KeptAnswers(
  side: Side,
  answers: [Shading],
  is_tracing: Bool,
  named_position: Size?,
  on.put_back: Size,
  on.flag,
) {
  <section id="kept" class="kept" aria-label="Kept answers">
    if answers.size > 1 {
      <div class="differences">
        <p class="aside"><SignIcon/>" shows where your sheets differ."</p>
        if not is_tracing {
          <button class="small" on.click={on.flag()}>
            <Icon name={icons.flag}/>"Flag what differs"
          </button>
        }
      </div>
    }
    <ol>
      for position, answer in answers key position {
        number = wording.kept_number(position)
        <li>
          <button
            class="plain"
            aria-label="Put sheet {number} on the paper"
            aria-describedby="kept-{position}"
            aria-current={named_position == position}
            on.click={on.put_back(position)}
          >
            <Miniature side={side} position={position} answer={answer}/>
            <span class="caption"><Icon name={icons.layers_2}/>"{number}"</span>
          </button>
        </li>
      }
    </ol>
    // The paper's own note comes with the paper, and a status that has just appeared may not be
    // read.
    <div class="sr-only" role="status">
      if named_position is some(position) { {wording.kept_is_on_paper(position)} }
    </div>
  </section>
}

// Says why a kept answer wasn't put back.
pub view ClashNote(side: Side, position: Size, squares: [Size]) {
  <p class="slip bad clash">
    "Sheet {wording.kept_number(position)} can't be put back, since pencil can't cover a mark. "
    "Your marks have the other color at {wording.few_square_names(side, squares)}."
  </p>
}

view Miniature(side: Side, position: Size, answer: [Bool]) {
  length = side * cell
  shaded = all_squares(side).filter(square => answer[square])

  <svg
    id="kept-{position}"
    viewBox="-4 -4 {length + 8} {length + 8}"
    role="img"
    aria-label={wording.kept_name(side, position, shaded)}
  >
    <rect width={length} height={length} fill="#fff"/>
    <path class="ink" d={paths.area_path(side, shaded)}/>
    <Lines side={side}/>
  </svg>
}
