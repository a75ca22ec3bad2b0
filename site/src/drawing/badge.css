path {
  fill: var(--badge-fill, #fffdf6);
  stroke: var(--badge-edge, var(--ink));
  stroke-width: 3;
  stroke-linejoin: round;
  transition: fill 0.15s, stroke 0.15s;
}

text {
  fill: var(--badge-ink, var(--ink));
  font: 700 28px var(--font-sans);
  text-anchor: middle;
}

.extra { --badge-fill: var(--red); --badge-edge: #ffe9c2; --badge-ink: #fff }

.badge-icon { flex: none; width: var(--badge-size, 2.25rem); height: var(--badge-size, 2.25rem) }
