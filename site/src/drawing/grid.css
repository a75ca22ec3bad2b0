.drawing { display: block; width: 100%; height: auto; user-select: none }

.lines { fill: none; stroke: #948c7c; stroke-width: 1.5 }
.frame { fill: none; stroke: var(--ink); stroke-width: 4; stroke-linejoin: round }

.tile { fill: var(--raw-paper); transition: fill 0.12s }
.tile[data-mark="shaded"] { fill: var(--ink) }
.tile[data-mark="clear"] { fill: #fff }
.tile[data-mark="either"] { fill: var(--flag) }
.dot { fill: #8d93a5 }
.flag { fill: #c9620f; stroke: #7c3a05; stroke-width: 3.5; stroke-linecap: round; stroke-linejoin: round }

.mark-icon { width: 2rem; height: 2rem; border: 1.5px solid var(--ink); border-radius: 4px }

[data-color="blue"] { --highlight: var(--blue) }
[data-color="violet"] { --highlight: var(--violet) }
.frames { --highlight: var(--red); --region-width: 5px }
.dots { --highlight: var(--red); --region-width: 36px }

.wash { fill: var(--highlight); opacity: 0.12 }
.halo, .edge { fill: none; stroke-linecap: round }
.halo { stroke: #fff; stroke-width: calc(var(--region-width, 6px) * 1.7) }
.edge { stroke: var(--highlight); stroke-width: var(--region-width, 6px) }
.dots .halo { stroke-width: 54px }

/* The second outline is dashed, so that the first shows through wherever they run together. */
[data-color="violet"] .halo { display: none }
[data-color="violet"] .edge { stroke-dasharray: 10 20 }

.printed[data-standing="met"] { --badge-fill: #e9e7e2; --badge-edge: #a5a6ad; --badge-ink: #6f7280 }
.printed[data-color] { --badge-fill: var(--highlight); --badge-edge: #fff; --badge-ink: #fff }
.printed[data-standing="broken"] { --badge-fill: #ffdcd4; --badge-edge: #e0341a; --badge-ink: #b3200a }

.word { --badge-size: 1.8rem; display: inline-flex; margin-block: -0.1rem; vertical-align: middle }
.ring { fill: none; stroke: #e5421f; stroke-width: 5; stroke-dasharray: 11.3 9.1; stroke-linecap: round }

.sign-plate { fill: #b4500a; stroke: #fff; stroke-width: 2 }
.sign-arrow { fill: #fff }
.sign-icon { display: inline; width: 2em; height: 1em; vertical-align: -0.15em }
