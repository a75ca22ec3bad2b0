.steps { display: grid; gap: 0.75rem; margin: 0; padding: 0; list-style: none }
.steps li { display: grid; gap: 0.35rem; margin: 0 }
.steps h2 { color: var(--red); font-family: inherit }
.steps .waiting h2 { color: #7d7564 }
