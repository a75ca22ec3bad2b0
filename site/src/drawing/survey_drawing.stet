// The puzzle with the player's marks and pencil on it, and whatever a hint or the pointer picks
// out.
import ../rules/board { Board }
import ../rules/clue { Clue }
import ../rules/hints { Hint }
import ../rules/survey { Mark }
import ../rules/tracing { Paper }
import ./grid { Drawing, Highlight, Lines, Marks, PrintedClue, Region, Rings, Signs }
import ./pencil { TracingPaper }

fn color_of(position: Size, hint: Hint?) -> Highlight? {
  (main, helpers) = (try hint).clues()
  if main == position { :blue } else if helpers.has(position) { :violet } else { none }
}

pub view SurveyDrawing(
  puzzle: Board,
  marks: [Mark],
  paper: Paper?,
  both_ways: [Size],
  pointed: Clue?,
  hint: Hint?,
) {
  side = puzzle.side
  colors = paper?.over(marks) else marks.list()

  <Drawing side={side} role="group" aria-label="Clues">
    <Marks side={side} marks={marks} clues={puzzle.clues}/>
    <Lines side={side}/>
    if paper is some(laid_paper) {
      <TracingPaper side={side} paper={laid_paper} clues={puzzle.clues}/>
    }
    if pointed is some(printed) {
      <Region side={side} place={printed.place} color={:blue}/>
    } else if hint is some(shown) {
      <HintOutlines puzzle={puzzle} hint={shown}/>
    }
    if hint is some(shown) { <Rings side={side} squares={shown.squares()}/> }
    <Signs side={side} squares={both_ways}/>
    for i, printed in puzzle.clues key i {
      standing = survey.standing(printed.place.squares(side), printed.count, colors)
      <PrintedClue printed={printed} standing={standing} color={color_of(i, hint)}/>
    }
  </Drawing>
}

view HintOutlines(puzzle: Board, hint: Hint) {
  (main, helpers) = hint.clues()

  if main is some(position) {
    <Region side={puzzle.side} place={puzzle.clues[position].place} color={:blue}/>
  }

  // Outlining every link of a chain would bury the grid, so only a lone helper gets an outline.
  if helpers is [position] {
    <Region side={puzzle.side} place={puzzle.clues[position].place} color={:violet}/>
  }
}
