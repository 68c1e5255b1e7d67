.verdict {
  display: grid;
  grid-template-columns: minmax(0, 1fr) minmax(0, 26rem);
  align-items: start;
  gap: 2rem 3.5rem;
  margin-bottom: 2.2rem;
  padding: clamp(1rem, 3vw, 2rem);
  border: 1px solid var(--rule);
  border-radius: 16px;
  background: var(--face);
  box-shadow: var(--lift);
}

.finding { display: flex; flex-direction: column; align-self: stretch }
.next { display: flex; flex-wrap: wrap; align-items: center; gap: 0.5rem 1rem; margin-top: auto; padding-top: 1.5rem; color: var(--muted-foreground) }
.score { margin-bottom: 1.1rem; color: var(--muted-foreground); font: 1.3rem/1 var(--font-heading) }
.score b { color: var(--foreground); font-size: 1.7rem }
.lesson { display: grid; gap: 0.8rem; margin-top: 0.2rem; font-size: 1rem }
h2 { font-size: clamp(1.6rem, 3.2vw, 2.4rem); line-height: 1.12 }
.belief { color: var(--hot) }
.tied { gap: 0.35rem; margin-block: 0.5rem 1.2rem; font-size: 0.9rem }
.tied h2 { font-size: 1.45rem }
.advice { display: flex; gap: 0.5rem; font-weight: 600 }
.advice :global(svg) { flex: none; width: 1.2em; height: 1.4em; color: var(--layers) }

@media (max-width: 56rem) {
  .verdict { grid-template-columns: minmax(0, 1fr) }
}
