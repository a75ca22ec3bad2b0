.kept { display: grid; gap: 0.5rem }

.differences { display: flex; align-items: center; justify-content: space-between; gap: 0.5rem }
.differences button { flex: none }

ol { display: grid; grid-template-columns: repeat(auto-fill, minmax(3.6rem, 1fr)); gap: 0.4rem; margin: 0; padding: 0; list-style: none }

li { margin: 0 }

li button {
  display: block;
  width: 100%;
  padding: 2px 2px 0;
  border: 1px solid #8fa9c0;
  border-radius: 6px;
  background: #d5e6f5;
  box-shadow: 0 2px 0 #8fa9c0;
  cursor: pointer;
}

li button[aria-current="true"] { border-color: var(--ink); background: var(--brass); box-shadow: 0 2px 0 var(--ink) }
li button:active { box-shadow: none }
li button > svg { display: block; width: 100%; height: auto }

@media (hover: hover) { li button:hover { border-color: var(--ink) } }

.caption { display: flex; align-items: center; justify-content: center; gap: 0.25rem; font: 700 0.8rem/1.3rem var(--font-sans) }

.ink { fill: var(--ink) }
