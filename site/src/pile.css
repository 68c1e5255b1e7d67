.pile {
  position: relative;
  display: flex;
  flex-direction: column;
  min-height: max(29rem, 100dvh - 17.3rem);
  padding: 0 0.6rem 0.6rem;
  border-top: 4px solid var(--part);
  border-radius: 4px 4px 14px 14px;
  background: color-mix(in srgb, var(--part) 9%, var(--paper));
}

header { display: block; padding: 0.7rem 0.25rem 0.8rem }
h2 { color: var(--part); font-size: 1.3rem }
p { color: var(--muted-foreground); font-size: 0.83rem }

.hint {
  position: absolute;
  inset: 4.4rem 0.6rem 0.6rem;
  display: grid;
  place-content: center;
  justify-items: center;
  gap: 1rem;
  padding: 0.5rem 1.5rem;
  border: 1.5px dashed color-mix(in srgb, var(--part) 35%, transparent);
  border-radius: var(--radius);
  text-align: center;
  pointer-events: none;
}

svg { width: 11rem }
.zone { fill: var(--part); opacity: 0.25 }
.slab { fill: none; stroke: var(--muted-foreground); opacity: 0.6 }
.curve { fill: none; stroke: var(--part); stroke-width: 3; stroke-linecap: round; stroke-linejoin: round }

@media (max-width: 46rem) {
  .pile { min-height: 11rem }
  .hint { grid-auto-flow: column; align-items: center; padding: 0.5rem; text-align: left }
  svg { width: 6rem }
}
