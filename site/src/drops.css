svg { display: block; width: 100% }
.backdrop { opacity: 0.75 }
.film { fill: var(--part); opacity: 0.13 }
.level, .halo, .line { fill: none; stroke-linecap: round; stroke-linejoin: round }
.level { stroke: var(--foreground); stroke-width: 1.2; stroke-dasharray: 1 3 }
.halo { stroke: var(--face); stroke-width: 5.5 }
.line { stroke: var(--part); stroke-width: 3 }
circle { fill: var(--face); stroke: var(--foreground); stroke-width: 1.2 }
text { fill: var(--foreground); font-size: var(--label-size, 11px); font-weight: 600; dominant-baseline: central }
.at-face { font-weight: 400 }

figcaption { display: grid; grid-template-columns: repeat(3, 1fr); margin: 0; border-bottom: 1px solid var(--rule) }
.share { display: grid; padding: 0.35rem 0; color: var(--part); line-height: 1.25; text-align: center }
.share b { font-size: 1rem }
.share span { font-size: 0.75rem }
.share.largest { background: var(--part); color: var(--face) }
