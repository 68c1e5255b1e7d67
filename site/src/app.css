.page { --margin: max(clamp(0.75rem, 2.5vw, 2rem), 50vw - 42rem) }

.masthead {
  display: flex;
  flex-wrap: nowrap;
  align-items: center;
  gap: 0.25rem;
  padding: 0.7rem var(--margin);
  border-bottom: 4px solid;
  border-image: linear-gradient(90deg, #ffc53d, #ee5a24 25%, #b5307a 50%, #5b4bc4 75%, #2f9be0) 1;
  background: #261c19;
  color: #fdf5ea;
}

.masthead button { color: inherit }
.masthead button:hover { background: #ffffff22 }
h1 { display: flex; flex: 1; align-items: center; gap: 0.7rem; font-size: clamp(1.1rem, 4.5vw, 1.45rem) }
h1 img { width: 2rem }
main { padding: 1.5rem var(--margin) 3rem; outline: none }
.onward { display: flex; min-height: 2.75rem; margin: 2rem auto 0; padding-inline: 2rem; font-size: 1rem }

.unreadable { display: grid; justify-items: start; gap: 1rem; max-width: 36rem; margin: 3rem auto }

.question { display: grid; grid-template-columns: 1fr auto; gap: 0.3rem 2rem; margin-bottom: 1.4rem }
.question h2 { grid-column: 1 / -1; font-size: clamp(1.4rem, 4vw, 2.2rem) }
.question p { max-width: 42rem; color: var(--muted-foreground) }
.question .goal { grid-column: 1; display: flex; gap: 0.45rem; max-width: none; color: var(--foreground); font-weight: 600 }
.goal :global(svg) { flex: none; width: 1.1em; height: 1.5em; color: var(--layers) }
.units { grid-area: 2 / 2 / 4; display: grid; align-content: end; font-size: 0.83rem; text-align: right }
.units i { color: var(--foreground); font-weight: 600 }

@media (max-width: 46rem) {
  main { padding-top: 1rem }
  .question { grid-template-columns: 1fr; margin-bottom: 1rem; font-size: 0.88rem }
  .units { grid-area: auto; text-align: left }
}
