.bench { display: grid; grid-template-columns: minmax(0, 1.4fr) minmax(0, 1fr); align-items: start; gap: 1rem 1.75rem; margin-bottom: 0.75rem }
.picture { overflow: hidden; border: 1px solid var(--rule); border-bottom: 0; border-radius: var(--radius); --label-size: 8px }
.step { color: var(--part); font-weight: 600 }
.watts { margin-top: 0.6rem; color: var(--muted-foreground) }

@media (max-width: 46rem) {
  .bench { grid-template-columns: minmax(0, 1fr) }
  .picture { --label-size: 10px }
}
