// The answers as tinted transparencies. Each has a letter and a color, by its place in the list,
// and is drawn in two parts: its film and its lettering.
import ../rules/board { Board }
import ../rules/clue { Place, all_squares }
import ../rules/survey
import ../wording { letter }
import ./grid { Dots, Lines }
import ./layout { cell }
import ./paths
import ./seating

// The squares that every answer shades.
fn common_squares(puzzle: Board) -> List<Size> {
  all_squares(puzzle.side).filter(square => survey.right_mark(puzzle, square) == :shaded)
}

// The squares that this answer shades and some other doesn't.
fn own_squares(puzzle: Board, answer: Size) -> List<Size> {
  all_squares(puzzle.side)
    .filter(square => survey.right_mark(puzzle, square) == :either)
    .filter(square => puzzle.answers[answer][square])
}

pub view CommonInk(puzzle: Board) {
  <path class="common" d={paths.area_path(puzzle.side, common_squares(puzzle))}/>
}

// They're all drawn, so that those that aren't `shown` can slide off the table.
pub view Stack(puzzle: Board, shown: [Size]) {
  <g style.--shown={shown.size}>
    for answer in puzzle.answer_positions() {
      <g
        class="transparency film"
        class.lifted={not shown.has(answer)}
        data-answer={letter(answer)}
        style.--order={answer}
      >
        <rect x="-12" y="-12" width={puzzle.side * cell + 24} height={puzzle.side * cell + 24}/>
        <path d={paths.area_path(puzzle.side, own_squares(puzzle, answer))}/>
      </g>
    }
  </g>
}

// The letters are apart from the films, so that they can be drawn over everything else.
pub view Letters(puzzle: Board, shown: [Size]) {
  for answer in puzzle.answer_positions() {
    <g
      class="transparency lettering"
      class.lifted={not shown.has(answer)}
      data-answer={letter(answer)}
      style.--order={answer}
    >
      <Lettering puzzle={puzzle} answer={answer}/>
    </g>
  }
}

view Lettering(puzzle: Board, answer: Size) {
  <g class="tab" transform="translate({puzzle.side * cell + 12} {answer * 56})">
    <path d="M0 0h32q10 0 10 10v30q0 10-10 10H0z"/>
    <text x="21" y="34">{letter(answer)}</text>
  </g>
  for square in own_squares(puzzle, answer) {
    at = seating.letter_at(puzzle.side, square, answer, puzzle.answers.size)
    <g class="signature" transform="translate({at.x} {at.y})">
      <circle r={F64(seating.letter_radius) - 0.5} stroke-width="1"/>
      <text y="6">{letter(answer)}</text>
    </g>
  }
}

// One answer by itself, with the squares that a clue at `place` would count.
pub view Thumbnail(puzzle: Board, answer: Size, place: Place?) {
  length = puzzle.side * cell
  own = own_squares(puzzle, answer)

  <svg
    class="thumbnail"
    data-answer={letter(answer)}
    viewBox="-14 -14 {length + 28} {length + 28}"
    role="img"
    aria-label={wording.answer_name(puzzle.side, answer, own)}
  >
    <rect width={length} height={length} fill="#fff"/>
    <CommonInk puzzle={puzzle}/>
    <path class="own" d={paths.area_path(puzzle.side, own)}/>
    <Lines side={puzzle.side}/>
    if place is some(counted) {
      <Dots side={puzzle.side} place={counted}/>
    }
  </svg>
}
