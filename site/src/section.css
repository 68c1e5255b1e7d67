.section { position: relative; container-type: inline-size }
svg { display: block; width: 100% }
.leader { fill: var(--foreground); stroke: var(--foreground); stroke-width: 0.8 }

.reading {
  position: absolute;
  inset: 0 auto 0 0.75rem;
  display: grid;
  align-content: center;
  color: var(--fluid);
  line-height: 1.2;
}

.reading:last-child { inset: 0 0.75rem 0 auto; text-align: right }
.reading span { font-size: 0.72rem }
.reading b { font-size: min(1rem, 6.4cqw) }
