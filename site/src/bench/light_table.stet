// The puzzle under its pile of transparencies.
import ../drawing/grid { Drawing, Lines, PrintedClue }
import ../drawing/sheets { CommonInk, Stack }
import ../rules/board { Board }

pub view LightTable(puzzle: Board, shown: [Size]) {
  side = puzzle.side

  <div class="light-table">
    <Drawing side={side} role="group" aria-label="Clues">
      <g aria-hidden="true">
        <CommonInk puzzle={puzzle}/>
        <Lines side={side}/>
        <Stack puzzle={puzzle} shown={shown}/>
      </g>
      for i, printed in puzzle.clues key i { <PrintedClue printed={printed}/> }
    </Drawing>
  </div>
}
