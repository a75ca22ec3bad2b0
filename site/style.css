@import "stet/look";

@palette { color: #b93a26; gray: warm }

/* The shop is a dark room with paper in it, whichever mode the device is in. */
:root {
  --wall: #132824;
  --mat: #22514a;
  --chalk: #f3ecd9;
  --faded-chalk: #b4c6bd;
  --brass: #f0c05a;
  --paper: #fbf6e9;
  --raw-paper: #e4d9bf;
  --ink: #232b45;
  --pencil: #655d4d;
  --flag: #fbd878;
  --red: #b93a26;
  --blue: #1f74d1;
  --violet: #9339c4;
  --green: #1f7048;
  --drop-shadow: 0 1px 2px #0005, 0 10px 28px -8px #0008;
  --font-heading: "Iowan Old Style", "Palatino Linotype", Palatino, Georgia, "Liberation Serif", serif;
  --font-sans: "Avenir Next", "Segoe UI", Roboto, "Helvetica Neue", Arial, sans-serif;
  --font-size: 1rem;
  --radius: 8px;
}

/* Each answer has a tint for its film, and a deeper one that white letters can be read on. */
[data-answer="A"] { --tint: #00a8e8; --deep-tint: #0877b3 }
[data-answer="B"] { --tint: #f53d96; --deep-tint: #c92477 }
[data-answer="C"] { --tint: #ffc000; --deep-tint: #9c6d00 }
[data-answer="D"] { --tint: #2dc05f; --deep-tint: #1c8240 }
[data-answer="E"] { --tint: #9a62f5; --deep-tint: #7a43d1 }
[data-answer="F"] { --tint: #ff7d26; --deep-tint: #c2520a }
[data-answer="G"] { --tint: #10c4b8; --deep-tint: #0a7f7a }
[data-answer="H"] { --tint: #6f86b8; --deep-tint: #586b96 }

body {
  min-height: 100dvh;
  background: radial-gradient(70rem 36rem at 50% -6rem, #27493f, transparent) no-repeat var(--wall);
}

.room {
  --ring: #e8795a;
  max-width: 76rem;
  margin-inline: auto;
  padding: 0 clamp(0.5rem, 2.5vw, 1.5rem) 1.5rem;
  background: none;
  color: var(--chalk);
}

h1, h2, h3 { font-family: var(--font-heading); letter-spacing: 0 }
h1, h2, h3, p, figure { margin: 0 }

.paper {
  --secondary: #ede3c9;
  --accent: #e2d5b3;
  border-radius: 6px;
  background: var(--paper);
  color: var(--ink);
  box-shadow: var(--drop-shadow);
}

.eyebrow {
  font-size: 0.75rem;
  font-weight: 700;
  letter-spacing: 0.1em;
  text-transform: uppercase;
}

.aside { color: var(--pencil); font-size: 0.875rem }

/* A button on the wall, and not on paper. */
.chalk { border: 1px solid #ffffff45; background: none; color: var(--chalk) }
.chalk:hover { background: #ffffff1a }

.decisions { display: flex; gap: 0.5rem }
.decisions > * { min-height: 2.75rem }
.decisions .primary { flex: auto; font-weight: 600 }

/* A note from the shop, about a hint, a check or a repair. */
.slip {
  display: grid;
  justify-items: start;
  gap: 0.55rem;
  padding: 0.7rem 0.85rem;
  border-radius: 6px;
  background: #e3edf8;
  font-size: 0.925rem;
  animation: slip-in 0.2s;
}

.slip h2 { font-size: 1.2rem }
.slip.bad { background: #fbe2d8 }

@keyframes slip-in { from { opacity: 0; translate: 0 -4px } }

@media (prefers-reduced-motion: reduce) {
  *, ::before, ::after { animation: none !important; transition: none !important }
}
