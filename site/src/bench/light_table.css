.light-table {
  position: relative;
  width: min(100%, var(--table-size, max(22rem, 100svh - 16.5rem)));
  overflow: clip;
  border-radius: 12px;
  background: radial-gradient(closest-side, #fff 70%, #fff6dc 140%);
  box-shadow: 0 0 0 5px #0d1c19, 0 0 50px 8px #fff3c455;
  animation: switch-on 0.6s;
}

@keyframes switch-on { from { filter: brightness(0.6) } }

.seated :global(.clue-badge) {
  translate: var(--right) var(--down);
  scale: var(--size);
  transition: translate 0.2s, scale 0.2s;
}

/* Two badges on one spot are small, so their numbers fill more of them. */
.shared :global(.clue-badge text) { font-size: 34px; translate: 0 2px }

/* The player's clue is small, so a glow picks it out from the red frames. */
.seated :global(.extra) { filter: drop-shadow(0 0 3px var(--brass)) drop-shadow(0 0 3px var(--brass)) }

.letters { position: absolute; inset: 0; pointer-events: none }

/* One transparency needs no letters. */
.single :global(.signature) { opacity: 0; transition: opacity 0.6s }

.spot {
  position: absolute;
  height: auto;
  min-height: 0;
  aspect-ratio: 1;
  translate: -50% -50%;
  border-radius: 50%;
  background: none;
  cursor: pointer;
  -webkit-tap-highlight-color: transparent;
}

.beckoning::after {
  content: "";
  position: absolute;
  inset: 26%;
  border: 2px dotted #ef6a4c;
  border-radius: 50%;
  opacity: 0.75;
}

/* The ring would cross the preview. It's only hidden, since a tap is lost if what it touched goes. */
.pointed::after { opacity: 0 }

.hovering { opacity: 0.75 }

/* A red ring would be lost among the frames. */
.spot:focus-visible { outline: 3px solid var(--blue); outline-offset: -3px }
