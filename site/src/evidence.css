.evidence { display: grid; gap: 0.7rem; padding: clamp(0.7rem, 2vw, 1.1rem); border-radius: var(--radius); background: var(--paper) }
.tally { display: flex; justify-content: space-between; gap: 1rem; margin-bottom: 0.2rem; font-size: 0.85rem }
.tally b { white-space: nowrap }
.strip { display: grid; grid-auto-flow: column; grid-auto-columns: minmax(0, 1fr); gap: 3px; margin: 0; padding: 0; list-style: none; font-size: 0.72rem; text-align: center }
.strip li { margin: 0 }
.numbers { margin-bottom: -0.4rem; border-bottom: 1px solid var(--rule); color: var(--muted-foreground) }
.tile { padding: 0.25rem 0; border: 1px dashed color-mix(in srgb, var(--part) 55%, transparent); border-radius: 5px; color: var(--part) }
.agrees { border: 1px solid var(--part); background: var(--part); color: var(--face); font-weight: 600 }
.key { color: var(--muted-foreground); font-size: 0.78rem }
