.bench {
  display: grid;
  grid-template: "mat docket" auto "mat tools" 1fr / minmax(0, 1fr) 25rem;
  gap: 0.75rem 1.25rem;
}

.bench :global(section[tabindex]) { outline: none }
.bench :global(.mat) { grid-area: mat; position: sticky; align-self: start }

.bench :global(.tools) {
  grid-area: tools;
  display: flex;
  flex-direction: column;
  gap: 0.85rem;
  min-width: 0;
  padding: 1rem 1.25rem 1.25rem;
}

.docket { grid-area: docket; display: grid; gap: 0.2rem; padding: 0.9rem 1.25rem; background: #efdcae }
.docket .eyebrow { display: flex; justify-content: space-between; color: #9c2f1d }
.docket a { color: #564c39 }
.docket h1 { font-size: 1.6rem }
.note { color: #564c39; font: italic 1.05rem/1.3 var(--font-heading) }

@media (width < 56rem) {
  .bench { grid-template: "docket" "mat" "tools" / minmax(0, 1fr) }
  .bench :global(.mat) { position: static }
}
