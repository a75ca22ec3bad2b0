/* Beside the tools, the bench pins the mat as the page scrolls. `top` is where. */
.mat {
  --mat-padding: clamp(0.4rem, 2vw, 1.25rem);
  --usual-pin: 0.75rem;
  top: var(--usual-pin);
  display: grid;
  grid-template-columns: 100%;
  justify-items: center;
  align-content: center;
  gap: 1rem;
  padding: var(--mat-padding);
  border-radius: 14px;
  background:
    linear-gradient(#ffffff12 1px, transparent 0) 0 0 / 28px 28px,
    linear-gradient(90deg, #ffffff12 1px, transparent 0) 0 0 / 28px 28px,
    var(--mat);
  box-shadow: inset 0 0 0 1px #ffffff1c, var(--drop-shadow);
}

/* The pad shrinks with the screen's height, down to its smallest. Under its last row is a blank
   foot, which is the first thing to let hang off the screen.

   Scrolling can't move a pinned mat, so a short screen pins it high enough to show every square.
   If losing the foot isn't enough, the pad is centered. */
.with-pad {
  --smallest-pad: 22rem;
  --blank-foot: 1.5rem;
  --spare: calc(100dvh - var(--smallest-pad));
  --lowest-pin: calc(max(var(--spare) + var(--blank-foot), var(--spare) / 2) - var(--mat-padding));
  top: min(var(--usual-pin), var(--lowest-pin));
}

.with-pad :global(.pad) { width: min(100%, max(var(--smallest-pad), 100svh - 12rem)) }

/* On a screen that's shorter than the pad, scrolling leaves out the foot, and so shows the columns'
   clues. This height is --smallest-pad, written out since a media query can't read a variable. */
@media (height < 22rem) {
  .with-pad :global(.pad) { scroll-margin-bottom: calc(-1 * var(--blank-foot)) }
}
