.twin-note { display: grid; align-content: start; gap: 0.3rem; padding: 0.3rem 0.4rem }
.way { font: 600 1.45rem/1.2 var(--font-heading) }
.effect { max-width: 44rem; font-size: 1rem; line-height: 1.6 }
b { color: var(--part); font-weight: 600 }
mark { display: inline-block; line-height: 1.3 }
