.drawing { display: block; width: 100%; height: auto; user-select: none }

.lines { fill: none; stroke: #948c7c; stroke-width: 1.5 }
.frame { fill: none; stroke: var(--ink); stroke-width: 4; stroke-linejoin: round }

.tile { fill: var(--raw-paper); transition: fill 0.12s }
.tile[data-mark="shaded"] { fill: var(--ink) }
.tile[data-mark="clear"] { fill: #fff }
.tile[data-mark="either"] { fill: var(--flag) }
.dot { fill: #8d93a5 }
.flag { fill: #c9620f; stroke: #7c3a05; stroke-width: 3.5; stroke-linecap: round; stroke-linejoin: round }

.mark-icon { width: 2rem; height: 2rem; border: 1.5px solid var(--ink); border-radius: 4px }
