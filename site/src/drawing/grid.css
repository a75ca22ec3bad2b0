.drawing { display: block; width: 100%; height: auto; user-select: none }

.lines { fill: none; stroke: #948c7c; stroke-width: 1.5 }
.frame { fill: none; stroke: var(--ink); stroke-width: 4; stroke-linejoin: round }
