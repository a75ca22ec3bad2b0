.pens { display: flex; gap: 0.5rem }

.pens button {
  height: auto;
  padding: 0.4rem 0.9rem 0.4rem 0.45rem;
  border: 1px solid #ffffff38;
  background: #15352f;
  color: var(--chalk);
  font-weight: 600;
}

.pens button[aria-pressed="true"] { background: var(--paper); color: var(--ink); box-shadow: 0 0 0 3px var(--brass) }

/* It's as wide with either of its labels, so that the pens stay where they are. */
.pens .trace { width: 6rem; padding-inline: 0; border-color: #8fa9c0; background: #d5e6f5; color: var(--ink) }

.edits { display: flex; flex-wrap: wrap; gap: 0.4rem }

@media (width < 31rem) {
  .pens { gap: 0.35rem }
  .pens :global(svg) { max-width: 1.6rem; max-height: 1.6rem }
  .pens button { gap: 0.3rem; min-height: 2.75rem; padding: 0.3rem 0.4rem; font-size: 0.875rem }
  .pens .trace { width: 4.5rem }
}

@media (width < 24rem) { .pens button { flex-direction: column; gap: 0.1rem; min-width: 3.75rem } }
