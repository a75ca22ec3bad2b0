/* It has room for three lines, so that the buttons under it stay where they are. */
.paper-note { display: flex; align-items: center; justify-content: space-between; gap: 0.75rem; min-height: 3lh }
button { flex: none; min-height: 2.75rem; font-weight: 600 }
