.face {
  display: flex;
  flex-direction: column;
  width: 100%;
  overflow: hidden;
  border: 1px solid var(--rule);
  border-radius: var(--radius);
  background: var(--face);
  box-shadow: var(--lift);
}

h3 { padding: 0.65rem 2.2rem 0.55rem var(--title-indent, 0.75rem); font-size: 1.05rem; line-height: 1.2 }
.bore { margin-bottom: 0.25rem; color: var(--muted-foreground) }
.bore b { color: var(--foreground) }
.givens { padding: 0.6rem 0.75rem; font-size: 0.83rem }

.given {
  display: flex;
  justify-content: space-between;
  gap: 0.5rem;
  padding: 0.1rem 0 0.1rem 0.5rem;
  border-left: 3px solid var(--part);
}

.given.part-inner { margin-bottom: 2px }
.given.part-outer { margin-top: 2px }
.given b { font-weight: 600; white-space: nowrap }
.given span:last-child { white-space: nowrap }
