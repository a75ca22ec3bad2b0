// The answers that the player has kept. These are in plain ink and in the player's own order, since
// a sheet's tint or letter would say where it comes among the answers that haven't been found.
import icons { Icon }
import ../drawing/grid { Lines, SignIcon }
import ../drawing/layout { cell }
import ../rules/clue { Shading, Side, all_squares }
import ../wording

pub view KeptSheets(
  side: Side,
  answers: [Shading],
  is_tracing: Bool,
  named_sheet: Size?,
  on.put_back: Size,
  on.flag,
) {
  <section id="kept" class="kept" aria-label="Kept answers">
    if answers.size > 1 {
      <div class="differences">
        <p class="aside"><SignIcon/>" shows where your sheets differ."</p>
        if not is_tracing {
          <button class="small" on.click={on.flag()}>
            <Icon name={icons.flag}/>"Flag what differs"
          </button>
        }
      </div>
    }
    <ol>
      for i, answer in answers key i {
        <li>
          <button
            class="plain"
            aria-label="Put sheet {i + 1} on the paper"
            aria-describedby="sheet-{i + 1}"
            aria-current={named_sheet == i}
            on.click={on.put_back(i)}
          >
            <Sheet side={side} number={i + 1} answer={answer}/>
            <span class="caption"><Icon name={icons.layers_2}/>"{i + 1}"</span>
          </button>
        </li>
      }
    </ol>
    // The paper's own note comes with the paper, and a status that has just appeared may not be
    // read.
    <div class="sr-only" role="status">
      if named_sheet is some(position) { {wording.sheet_is_on_paper(position)} }
    </div>
  </section>
}

// Says why a sheet wasn't put back.
pub view ClashNote(side: Side, position: Size, squares: [Size]) {
  <p class="slip bad clash">
    "Sheet {position + 1} can't be put back, since pencil can't cover a mark. "
    "Your marks have the other color at {wording.few_square_names(side, squares)}."
  </p>
}

view Sheet(side: Side, number: Int, answer: [Bool]) {
  length = side * cell
  shaded = all_squares(side).filter(square => answer[square])

  <svg
    id="sheet-{number}"
    viewBox="-4 -4 {length + 8} {length + 8}"
    role="img"
    aria-label={wording.sheet_name(side, number, shaded)}
  >
    <rect width={length} height={length} fill="#fff"/>
    <path class="ink" d={layout.area_path(side, shaded)}/>
    <Lines side={side}/>
  </svg>
}
