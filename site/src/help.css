.help { width: 56rem; max-width: calc(100vw - 1rem); font-size: 0.925rem }

header { display: flex; align-items: center; justify-content: space-between }
h2 { font-size: 1.7rem }
h3 { margin-top: 0.5rem; color: var(--red); font-size: 1.2rem }

.pages { display: grid; grid-template-columns: repeat(auto-fit, minmax(min(100%, 20rem), 1fr)); gap: 0.5rem 2.5rem }
.pages > div { display: grid; align-content: start; gap: 0.5rem }
