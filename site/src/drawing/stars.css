.star { display: inline-flex; color: #a79c83 }
.star.earned { color: #a86f00 }
.star :global(svg) { width: 1.2em; height: 1.2em }
.star.earned :global(svg) { fill: var(--brass) }
