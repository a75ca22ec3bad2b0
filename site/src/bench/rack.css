.rack { position: relative; display: flex; align-items: start; justify-content: center; gap: 0.4rem; width: 100% }

button {
  display: grid;
  flex: 0 1 6.25rem;
  grid-template-columns: 100%;
  gap: 0;
  min-width: 0;
  overflow: clip;
  border-radius: 6px;
  background: #fff;
  cursor: pointer;
  transition: translate 0.15s, scale 0.3s, opacity 0.3s, filter 0.3s;
}

button:hover { translate: 0 -2px }
button:focus-visible { outline: 2px solid var(--chalk); outline-offset: 3px }
button[aria-pressed="true"] { translate: 0 -4px; box-shadow: 0 0 0 3px var(--brass) }

.ruled-out { scale: 0.9; opacity: 0.7; filter: grayscale(1) }

.caption {
  background: var(--deep-tint);
  color: #fff;
  font: 700 0.8rem/1.4rem var(--font-sans);
  text-align: center;
}

.kept-tag { background: #d5e6f5; color: var(--ink); font: 700 0.75rem/1.2rem var(--font-sans); text-align: center }

@media (width < 40rem) {
  .rack { flex-wrap: wrap }
  button { flex-basis: 23% }
}
