.window {
  display: grid;
  grid-template-columns: minmax(0, 1fr) 27rem;
  align-items: center;
  gap: 2.5rem;
  padding: 0.75rem 0.5rem 0;
}

.pitch { display: grid; gap: 1.25rem }
h1 { font-size: clamp(2.2rem, 5.6vw, 4.2rem); line-height: 1.02 }
h1 em { display: block; color: var(--brass) }
.pitch > p { max-width: 34rem; font: 1.3rem/1.35 var(--font-heading) }

ol { display: grid; gap: 0.4rem; margin: 0; padding-inline-start: 1.3rem; color: var(--faded-chalk) }
li { margin: 0 }
li::marker { color: var(--brass); font-weight: 700 }
b { color: var(--chalk) }

.invitation { display: flex; flex-wrap: wrap; align-items: center; gap: 1rem; color: var(--faded-chalk) }
.invitation .primary { min-height: 3rem; padding-inline: 2rem; font-size: 1.1rem; font-weight: 600 }

.exhibit { --table-size: 23rem; display: grid; justify-items: center; gap: 0.6rem }
.exhibit p { margin-top: 0.5rem; font-size: 0.9rem; text-align: center }
.exhibit :global(.punches) { justify-content: center; width: 100% }

@media (width < 56rem) { .window { grid-template-columns: minmax(0, 1fr) } }
@media (width < 32rem) { .exhibit p { min-height: 2lh } }
