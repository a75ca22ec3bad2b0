.kept { display: grid; gap: 0.5rem }

.differences { display: flex; align-items: center; justify-content: space-between; gap: 0.5rem }
.differences button { flex: none }

ol { display: grid; grid-template-columns: repeat(auto-fill, minmax(3.6rem, 1fr)); gap: 0.4rem; margin: 0; padding: 0; list-style: none }

li { margin: 0; padding: 3px 3px 0; border-radius: 4px; background: #d5e6f5; font: 700 0.8rem/1.3rem var(--font-sans); text-align: center }
li svg { display: block; width: 100%; height: auto }

.ink { fill: var(--ink) }
