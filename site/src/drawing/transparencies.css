.common { fill: var(--ink) }

.transparency {
  transition: opacity 0.45s, translate 0.45s, rotate 0.45s;
  animation: lay 0.7s calc(var(--order) * 0.22s) cubic-bezier(0.2, 0.8, 0.3, 1) backwards;
}

.transparency.lifted { opacity: 0; translate: 110px -30px; rotate: 4deg; animation-duration: 0s; animation-delay: 0s }

@keyframes lay { from { opacity: 0; translate: 260px -90px; rotate: 9deg } }

.film { mix-blend-mode: multiply }

/* The more that are shown, the fainter each is, so that the pile never goes black. */
.film path {
  fill: var(--tint);
  fill-opacity: calc(0.1 + 0.8 / max(var(--shown), 1));
  transition: fill-opacity 0.45s;
}

.film rect {
  rx: 10px;
  fill: var(--tint);
  fill-opacity: 0.012;
  stroke: var(--tint);
  stroke-opacity: 0.55;
  stroke-width: 1.5;
  transform-box: fill-box;
  transform-origin: center;
  rotate: calc(sin(var(--order) * 2.4 + 1) * 1.4deg);
}

.lettering path, .lettering circle { fill: var(--deep-tint) }
.lettering circle { stroke: #fff }
.lettering text { fill: #fff; font: 700 16px var(--font-sans); text-anchor: middle }
.tab text { font-size: 26px }

.thumbnail { display: block; width: 100%; height: auto }
.own { fill: var(--deep-tint) }
