// Explains the kinds of clue, each with a small picture of what it counts.
import ../rules/clue { Kind, Place }
import ./badge { BadgeIcon }
import ./paths

pub view Legend(kinds: [Kind]) {
  <section class="legend">
    <h2 class="eyebrow">"A clue counts the shaded squares in…"</h2>
    <ul>
      for kind in kinds {
        <li>
          <BadgeIcon kind={kind} count={2}/>
          <Reach kind={kind}/>
          <span><b>"{kind.title}: "</b>{kind.reach}</span>
        </li>
      }
    </ul>
  </section>
}

view Reach(kind: Kind) {
  example = Place { kind, row: 2, column: 2 }

  <svg class="reach" viewBox="0 0 500 500" aria-hidden="true">
    <path class="counted" d={paths.area_path(5, example.squares(5))}/>
    <path class="gaps" d={paths.grid_path(5)}/>
  </svg>
}
