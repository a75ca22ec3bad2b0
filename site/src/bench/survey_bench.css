.pens { display: flex; gap: 0.5rem }

.pens button {
  height: auto;
  padding: 0.4rem 0.9rem 0.4rem 0.45rem;
  border: 1px solid #ffffff38;
  background: #15352f;
  color: var(--chalk);
  font-weight: 600;
}

.pens button[aria-pressed="true"] { background: var(--paper); color: var(--ink); box-shadow: 0 0 0 3px var(--brass) }

.edits { display: flex; flex-wrap: wrap; gap: 0.4rem }

@media (width < 24rem) { .pens button { gap: 0.3rem; padding: 0.3rem 0.4rem; font-size: 0.875rem } }
