// The blank clues, and the numbers that can be stamped on one.
import ../drawing/badge { BadgeIcon }
import ../rules/clue { Kind }

pub view Tray(kinds: [Kind], chosen: Kind?, on.choose: Kind) {
  <div class="tray" role="group" aria-label="Blank clues">
    for kind in kinds {
      <button
        class="plain"
        aria-pressed={chosen == kind}
        on.pointerdown={if event.button == 0 and not event.touch { on.choose(kind) }}
        on.click={on.choose(kind)}
      >
        <BadgeIcon kind={kind} is_extra/>
        {kind.title}
      </button>
    }
  </div>
}

pub view Punches(most: Size, chosen: Size?, on.choose: Size) {
  <div class="punches" role="group" aria-label="Numbers">
    for count in 0..=most {
      <button
        aria-label="Number {count}"
        aria-pressed={chosen == count}
        on.click={on.choose(count)}
      >
        "{count}"
      </button>
    }
  </div>
}
