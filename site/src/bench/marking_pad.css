/* Its size comes from the mat that it lies on. */
.pad { position: relative }

.squares {
  position: absolute;
  display: grid;
  grid-template: repeat(var(--side), 1fr) / repeat(var(--side), 1fr);
  touch-action: none;
}

.squares button {
  width: 100%;
  height: 100%;
  min-height: 0;
  border-radius: 0;
  background: none;
  cursor: pointer;
  -webkit-tap-highlight-color: transparent;
}

.squares button:focus-visible { outline: 3px solid var(--red); outline-offset: -4px }

@media (hover: hover) { .squares button:hover { background: #8882 } }
