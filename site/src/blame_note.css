.blame {
  margin: 0 0.75rem 0.5rem;
  padding: 0.4rem 0.55rem;
  border-radius: 6px;
  background: color-mix(in srgb, var(--hot) 9%, var(--face));
  font-size: 0.85rem;
  line-height: 1.35;
}

strong { color: var(--hot); font-weight: 600 }

/* A number isn't parted from its unit, unless the quote is too long for a line. */
b { display: inline-block; font-weight: 600 }
