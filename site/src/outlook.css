.outlook {
  display: grid;
  grid-template-columns: repeat(auto-fit, minmax(min(100%, 24rem), 1fr));
  gap: 1.2rem 3.5rem;
  margin-bottom: 2.2rem;
  padding: clamp(1rem, 3vw, 1.5rem) clamp(1rem, 3vw, 2rem);
  border: 1px solid var(--rule);
  border-radius: 16px;
}
