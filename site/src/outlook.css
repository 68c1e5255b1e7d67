.outlook {
  display: grid;
  grid-template-columns: repeat(auto-fit, minmax(min(100%, 24rem), 1fr));
  gap: 1.2rem 3.5rem;
  margin-bottom: 2.2rem;
  padding: clamp(1rem, 3vw, 1.5rem) clamp(1rem, 3vw, 2rem);
  border: 1px solid var(--rule);
  border-radius: 16px;
}

.needs { display: grid; align-content: start; gap: 0.5rem; font-size: 1rem }
h2 { display: flex; align-items: center; gap: 0.5rem; font-size: 1.35rem }
h2 :global(svg) { flex: none; color: var(--layers) }
