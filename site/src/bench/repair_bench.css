.steps { display: grid; gap: 0.75rem; margin: 0; padding: 0; list-style: none }
.steps li { display: grid; gap: 0.35rem; margin: 0 }
.steps h2 { color: var(--red); font-family: inherit }
.steps .waiting h2 { color: #7d7564 }

.footnote { margin-top: auto; padding-top: 0.8rem; border-top: 1px dashed #c4b795 }
