.shop { display: grid; gap: 2.5rem }

.shelf header { display: flex; flex-wrap: wrap; align-items: baseline; gap: 0.25rem 1rem; margin-bottom: 1rem }
.shelf h2 { color: var(--brass); font-size: 1.6rem }
.shelf header p { flex: auto; color: var(--faded-chalk) }

.shelf header a { color: var(--brass) }

.shelf ul {
  display: grid;
  grid-template-columns: repeat(6, minmax(0, 1fr));
  gap: 1rem;
  margin: 0;
  padding: 0 0.75rem;
  border-bottom: 12px solid #7a5533;
  border-radius: 0 0 4px 4px;
  box-shadow: 0 14px 14px -10px #000a;
  list-style: none;
}

.shelf li { display: grid; margin: 0 }

.order {
  position: relative;
  display: grid;
  align-content: start;
  padding: 0.7rem 0.75rem 0.8rem;
  border-radius: 6px 6px 0 0;
  text-decoration: none;
  transition: translate 0.15s, rotate 0.15s;
}

.order:hover, .order:focus-visible { translate: 0 -6px; rotate: -1deg }
.top { display: flex; align-items: center; justify-content: space-between; height: 1.25rem }
.stars { display: flex; font-size: 0.85rem }

.stamp {
  position: absolute;
  inset: 45% auto auto 50%;
  padding: 0 0.5rem;
  border: 4px double;
  border-radius: 6px;
  background: #fbf6e9ee;
  color: var(--green);
  font: 700 1.1rem/1.5 var(--font-heading);
  letter-spacing: 0.1em;
  text-transform: uppercase;
  translate: -50% -50%;
  rotate: -12deg;
}

.order .eyebrow { color: var(--red) }
.order h3 { font-size: 1.05rem; line-height: 1.15; text-align: center }

@media (width < 60rem) { .shelf ul { grid-template-columns: repeat(3, minmax(0, 1fr)) } }
@media (width < 32rem) { .shelf ul { grid-template-columns: repeat(2, minmax(0, 1fr)) } }
