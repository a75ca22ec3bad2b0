.notice { display: grid; justify-items: center; gap: 1.5rem; padding-block: 25vh }
.slow { font: italic 1.4rem var(--font-heading); animation: appear 0.4s 0.3s backwards }

@keyframes appear { from { opacity: 0 } }
