.sign { display: flex; align-items: center; justify-content: space-between; gap: 0.5rem; height: 3.75rem }

.sign a {
  display: flex;
  align-items: center;
  gap: 0.6rem;
  color: var(--chalk);
  font: 700 clamp(1.05rem, 4vw, 1.3rem) var(--font-heading);
  text-decoration: none;
}
