.legend { margin-top: auto; padding-top: 0.8rem; border-top: 1px dashed #c4b795 }
h2 { margin-bottom: 0.4rem; color: var(--pencil); font-family: inherit }
ul { display: grid; gap: 0.1rem; margin: 0; padding: 0; list-style: none }
li { display: flex; align-items: center; gap: 0.5rem; margin: 0; font-size: 0.85rem; line-height: 1.2 }

.reach { flex: none; width: 1.9rem; height: 1.9rem; background: var(--raw-paper) }
.counted { fill: var(--blue) }
.gaps { stroke: var(--paper); stroke-width: 16 }
