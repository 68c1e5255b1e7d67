.what-if { display: grid; gap: 0.55rem; --part: var(--muted-foreground) }
header, .legend { display: flex; align-items: center; justify-content: space-between; gap: 0.5rem }
h3 { font-size: 1.2rem }
.legend { color: var(--part); font-size: 0.85rem }
.legend b { white-space: nowrap }
select { width: auto; height: 1.8rem; min-height: 0; padding-block: 0; color: inherit; font-size: inherit }
input { display: block; width: 100%; margin: 0; accent-color: var(--part); --primary-text: var(--part); --ring: var(--part) }
p { min-height: 2.6rem; color: var(--muted-foreground); font-size: 0.85rem }
