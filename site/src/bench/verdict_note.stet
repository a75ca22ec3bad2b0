// Explains why a repair failed.
import ../drawing/transparencies { Thumbnail }
import ../rules/board { Board }
import ../rules/clue { Clue }
import ../rules/verdict
import ../wording { letter }

pub view VerdictNote(puzzle: Board, extra: Clue) {
  match verdict.judge(puzzle, extra) {
    :ambiguous(first, second) => <TwoSurvivors
      puzzle={puzzle}
      extra={extra}
      first={first}
      second={second}
    />
    :impossible => <NoSurvivor puzzle={puzzle} extra={extra}/>
    :mended(_) => {}
  }
}

view TwoSurvivors(puzzle: Board, extra: Clue, first: Size, second: Size) {
  <div class="slip bad verdict">
    <h2>"{verdict.survivors(puzzle, extra).size} answers still stand."</h2>
    <div class="survivors">
      for answer in [first, second] {
        <figure>
          <Thumbnail puzzle={puzzle} answer={answer} place={extra.place}/>
          <figcaption>{letter(answer)}</figcaption>
        </figure>
      }
      <p>
        "{letter(first)} and {letter(second)} both shade {extra.count} of its squares, so your clue can't tell them apart."
      </p>
    </div>
  </div>
}

view NoSurvivor(puzzle: Board, extra: Clue) {
  tallies = verdict.possible_tallies(puzzle, extra.place)

  <div class="slip bad verdict">
    <h2>"No answer is left."</h2>
    <p>
      "Every answer shades {wording.one_of(tallies)} of those squares, and your clue asks for {extra.count}."
    </p>
  </div>
}
