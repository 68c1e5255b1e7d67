h2 { font-size: 1.6rem }

ol {
  display: grid;
  grid-template-columns: repeat(auto-fill, minmax(min(100%, 21rem), 1fr));
  gap: 1.1rem;
  margin: 1rem 0 0;
  padding: 0;
  list-style: none;
}

.marked { position: relative; margin: 0; --label-size: 9.5px }

/* Cards that are side by side share three rows: the title, the mark with its lines, and the figures. */
.marked, li .right, li .wrong { display: grid; grid-template: subgrid / minmax(0, 1fr); grid-row: span 3; row-gap: 0 }

.twins {
  grid-column: 1 / -1;
  display: grid;
  gap: 0.6rem 1.1rem;
  margin: 0;
  padding: clamp(0.4rem, 1.5vw, 0.9rem);
  border-radius: 16px;
  background: color-mix(in srgb, var(--rule) 55%, var(--paper));
}

.twins ol { grid-template-columns: repeat(auto-fit, minmax(min(100%, 19rem), 1fr)); gap: 0.7rem; margin: 0 }

@media (min-width: 72rem) {
  .twins { grid-template-columns: minmax(0, 1fr) minmax(0, 2.1fr) }
}

.card-number { position: absolute; top: 0.6rem; right: 0.8rem; color: var(--muted-foreground) }
.figures { display: flex; flex-direction: column }
.open { margin-top: auto; border-top: 1px solid var(--rule); border-radius: 0; outline-offset: -3px }
.right { --tone: var(--success) }
li .wrong { --tone: var(--destructive); border-color: var(--tone) }
.mark { display: flex; gap: 0.35rem; min-height: 2.7rem; padding: 0 0.75rem 0.4rem; color: var(--tone); font-size: 0.85rem; line-height: 1.3 }
.mark :global(svg) { flex: none; width: 1.05rem; height: 1.05rem }

@media (prefers-reduced-motion: no-preference) {
  .marked { animation: turn-over 0.45s ease-out backwards }
}

@keyframes turn-over {
  from { transform: perspective(60rem) rotateY(90deg) }
}
