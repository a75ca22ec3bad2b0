// The answers as tinted transparencies. Each has a letter and a color, by its place in the list.
import ../rules/board { Board }
import ../rules/clue { Place, all_squares }
import ../rules/survey
import ../wording { letter }
import ./grid { Dots, Lines }
import ./layout { cell }

// The squares that every answer shades.
fn common_squares(puzzle: Board) -> List<Size> {
  all_squares(puzzle.side).filter(square => survey.right_mark(puzzle, square) == :shaded)
}

// The squares that this answer shades and some other doesn't.
fn own_squares(puzzle: Board, answer: Size) -> List<Size> {
  all_squares(puzzle.side)
    .filter(square => survey.right_mark(puzzle, square) == :either)
    .filter(square => puzzle.answers[answer][square])
}

pub view CommonInk(puzzle: Board) {
  <path class="common" d={layout.area_path(puzzle.side, common_squares(puzzle))}/>
}

// Every sheet is drawn, so that those that aren't `shown` can slide off the table.
pub view Stack(puzzle: Board, shown: [Size]) {
  <g style.--sheets={shown.size}>
    for answer in puzzle.answer_numbers() {
      <g
        class="sheet film"
        class.lifted={not shown.has(answer)}
        data-sheet={letter(answer)}
        style.--order={answer}
      >
        <rect x="-12" y="-12" width={puzzle.side * cell + 24} height={puzzle.side * cell + 24}/>
        <path d={layout.area_path(puzzle.side, own_squares(puzzle, answer))}/>
      </g>
    }
    // The letters go over all the films, or the upper ones would dim the lower ones' letters.
    for answer in puzzle.answer_numbers() {
      <g
        class="sheet lettering"
        class.lifted={not shown.has(answer)}
        data-sheet={letter(answer)}
        style.--order={answer}
      >
        <Lettering puzzle={puzzle} answer={answer}/>
      </g>
    }
  </g>
}

// Each sheet signs its squares at its own point of the compass, so that no letter hides another.
const signature_offsets = [
  (-26, -26), (0, -36), (26, -26), (36, 0), (26, 26), (0, 36), (-26, 26), (-36, 0),
]

view Lettering(puzzle: Board, answer: Size) {
  (right, down) = signature_offsets[answer * signature_offsets.size / puzzle.answers.size]

  <g class="tab" transform="translate({puzzle.side * cell + 12} {answer * 56})">
    <path d="M0 0h32q10 0 10 10v30q0 10-10 10H0z"/>
    <text x="21" y="34">{letter(answer)}</text>
  </g>
  for square in own_squares(puzzle, answer) {
    at = layout.middle(puzzle.side, square)
    <g class="signature" transform="translate({at.x + right} {at.y + down})">
      <circle r="12"/>
      <text y="6">{letter(answer)}</text>
    </g>
  }
}

// One answer by itself, with the squares that a clue at `place` would count.
pub view Thumbnail(puzzle: Board, answer: Size, place: Place?) {
  length = puzzle.side * cell
  own = own_squares(puzzle, answer)

  <svg
    class="thumbnail"
    data-sheet={letter(answer)}
    viewBox="-14 -14 {length + 28} {length + 28}"
    role="img"
    aria-label={wording.answer_name(puzzle.side, answer, own)}
  >
    <rect width={length} height={length} fill="#fff"/>
    <CommonInk puzzle={puzzle}/>
    <path class="own" d={layout.area_path(puzzle.side, own)}/>
    <Lines side={puzzle.side}/>
    if place is some(counted) {
      <Dots side={puzzle.side} place={counted}/>
    }
  </svg>
}
