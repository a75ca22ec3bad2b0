// A clue's badge, whose shape is a small picture of what it counts.
import ../rules/clue { Kind }

table outline(kind: Kind) -> Str {
  :row    => "M-20-20H10L28 0 10 20H-20z"
  :column => "M-20-20H20V10L0 28-20 10z"
  :corner => "M-21 0a21 21 0 1 0 42 0a21 21 0 1 0-42 0z"
  :cross  => "M-13-27h26v14h14v26H13v14h-26V13h-14v-26h14z"
  :block  => "M-22-22h44v44h-44z"
  :bishop => "M-28-28L0-18 28-28 18 0 28 28 0 18-28 28-18 0z"
}

// It's drawn around (0, 0). A blank has no count.
pub view Badge(kind: Kind, count: Size?, is_extra: Bool = false) {
  <g class="clue-badge" class.extra={is_extra}>
    <path d={outline(kind)}/>
    <text y="10">
      if count is some(number) { "{number}" } else { "?" }
    </text>
  </g>
}

// A badge by itself, to go beside words.
pub view BadgeIcon(kind: Kind, count: Size? = none, is_extra: Bool = false) {
  <svg class="badge-icon" viewBox="-32 -32 64 64" aria-hidden="true">
    <Badge kind={kind} count={count} is_extra={is_extra}/>
  </svg>
}
