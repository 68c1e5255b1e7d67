.review { display: grid; grid-template-columns: repeat(3, minmax(0, 1fr)); gap: 0.85rem }
header { display: block; grid-column: 1 / -1 }
h2 { font-size: 1.6rem }
header p, .unused { color: var(--muted-foreground) }
.unused { padding: 2rem 0; text-align: center }
ul { display: grid; gap: 0.6rem; margin: 0; padding: 0; list-style: none }
li { margin: 0 }

.right { --tone: var(--success) }
.wrong { --tone: var(--destructive); outline: 2px solid var(--tone); outline-offset: -1px }
.mark { display: flex; gap: 0.35rem; margin-top: -0.25rem; padding: 0 0.75rem 0.55rem; color: var(--tone); font-size: 0.83rem; line-height: 1.3 }
.mark :global(svg) { flex: none; width: 1.05rem; height: 1.05rem }

@media (prefers-reduced-motion: no-preference) {
  li { animation: turn-over 0.5s ease-out }
}

@keyframes turn-over {
  from { transform: perspective(60rem) rotateY(90deg) }
}

@media (max-width: 46rem) {
  .review { grid-template-columns: minmax(0, 24rem); justify-content: center }
}
