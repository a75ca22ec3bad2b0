.vellum { fill: #d5e6f5; fill-opacity: 0.34; stroke: #8fa9c0; stroke-width: 1.5 }
.tape { stroke: #d9b871; stroke-opacity: 0.75; stroke-width: 24 }

.sketch path { fill: none; stroke: #4a4e57; stroke-width: 3.5; stroke-linecap: round; stroke-linejoin: round }

/* A flag can still be seen through either color. */
.sketch[data-pencil="shaded"] .box { fill: #4a4e5755 }
.sketch[data-pencil="clear"] .box { fill: #ffffffb8 }

.emphasis { fill: none; stroke: #0c9a55; stroke-width: 11 }

.pencil-icon { width: 2rem; height: 2rem; border-radius: 4px; background: #e6ecf0 }
