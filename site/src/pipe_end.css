.pipe-end { display: flex; align-items: center; gap: 0.75rem; padding: 0.4rem 0.75rem; border-bottom: 1px solid var(--rule) }
svg { flex: none; width: 5rem }
circle { fill: none; stroke: var(--part) }
p { color: var(--muted-foreground); font-size: 0.83rem }
b { color: var(--foreground); font-weight: 600; white-space: nowrap }
span { color: var(--part); font-weight: 600 }
