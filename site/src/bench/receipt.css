.stamp {
  align-self: center;
  margin-block: 1.25rem 0.75rem;
  padding: 0.2rem 1.2rem;
  border: 6px double;
  border-radius: 10px;
  color: var(--green);
  font-size: 2.6rem;
  letter-spacing: 0.12em;
  text-transform: uppercase;
  rotate: -5deg;
  animation: thump 0.35s 0.2s cubic-bezier(0.6, 0, 0.9, 0.5) backwards;
}

@keyframes thump { from { opacity: 0; scale: 2.2 } }

.receipt { overflow: clip }
.outcome { font: 1.2rem/1.35 var(--font-heading); text-align: center }

ul { display: grid; gap: 0.4rem; margin: 0; padding: 1rem 0; border-block: 1px dashed #c4b795; list-style: none }
li { display: flex; align-items: center; gap: 0.6rem; margin: 0 }
.missed { color: var(--pencil); text-decoration: line-through }

.others { display: flex; align-items: center; justify-content: space-between; gap: 0.75rem; font-size: 0.925rem }
.others button { flex: none }
.decisions { margin-top: auto }
