.tray {
  --badge-size: 3rem;
  display: flex;
  gap: 6px;
  padding: 6px;
  border-radius: 10px;
  background: linear-gradient(#966b41, #7a5533);
  box-shadow: 0 2px 4px #0004;
}

.tray button {
  display: grid;
  flex: 1;
  justify-content: center;
  justify-items: center;
  gap: 0;
  padding: 0.45rem;
  border-radius: 6px;
  background: #4b321d;
  box-shadow: inset 0 2px 6px #0008;
  color: var(--chalk);
  font-size: 0.875rem;
  font-weight: 600;
  cursor: pointer;
}

.tray button:hover { background: #5a3d24 }
.tray button[aria-pressed="true"] { background: #ffeec2; color: var(--ink); box-shadow: 0 0 0 2px var(--brass) }
.tray button:focus-visible { outline: 3px solid var(--ink) }

.punches { display: flex; gap: 0.2rem }
.punches button { flex: 0 1 2.6rem; min-width: 0; height: 2.4rem; padding: 0; font-weight: 700 }
.punches button[aria-pressed="true"] { background: var(--red); color: #fff }
