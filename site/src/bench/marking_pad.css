.pad { position: relative; width: min(100%, max(var(--smallest-pad), 100svh - 12rem)) }

/* On a screen that's shorter than the pad, the columns' clues matter more than its blank foot. */
@media (height < 22rem) { .pad { scroll-margin-bottom: -1.5rem } }

.squares {
  position: absolute;
  display: grid;
  grid-template: repeat(var(--side), 1fr) / repeat(var(--side), 1fr);
  touch-action: none;
}

.squares button {
  width: 100%;
  height: 100%;
  min-height: 0;
  border-radius: 0;
  background: none;
  cursor: pointer;
  -webkit-tap-highlight-color: transparent;
}

.squares button:focus-visible { outline: 3px solid var(--red); outline-offset: -4px }

@media (hover: hover) { .squares button:hover { background: #8882 } }
