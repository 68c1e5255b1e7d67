@import "stet/look";

@palette { color: #c2451e; gray: warm }

:root {
  --font-heading: "Iowan Old Style", "Palatino Linotype", Palatino, Georgia, "Liberation Serif", serif;
  --radius: 10px;
  --paper: light-dark(#f7f2e9, #191614);
  --face: light-dark(#fffefb, #282320);
  --rule: light-dark(#e3dacb, #433b35);
  --inner: light-dark(#0c7168, #5fd0c2);
  --layers: light-dark(#8f5a06, #edb95a);
  --outer: light-dark(#6b48b8, #bda5f5);
  --hot: light-dark(#bd3a14, #ffa585);
  --cold: light-dark(#1a62a3, #96cbfa);
  --lift: 0 1px 2px #2a160a14, 0 4px 14px #2a160a12;
}

html, body { background: var(--paper) }

h1, h2, h3, p, header, footer, figure { margin: 0 }
h1, h2, h3 { font-family: var(--font-heading); letter-spacing: -0.005em }

button.primary { min-height: 2.75rem; padding-inline: 1.3rem; font-size: 1rem }

sub { line-height: 0 }

mark {
  padding: 0.05em 0.25em;
  border-radius: 4px;
  background: light-dark(#ffe08a, #6a4e0c);
  color: var(--foreground);
  box-decoration-break: clone;
}

/* Otherwise the browser can paint the page's color behind a mark's letters, which may be black too. */
@media (forced-colors: active) {
  mark { forced-color-adjust: none; outline: 1px solid CanvasText; background: Mark; color: MarkText }
}

/* Each part keeps its color wherever it's mentioned or drawn. */
.part-inner { --part: var(--inner) }
.part-layers { --part: var(--layers) }
.part-outer { --part: var(--outer) }

.hot { --fluid: var(--hot); --fluid-tint: light-dark(#fb7b3f, #d4511c) }
.cold { --fluid: var(--cold); --fluid-tint: light-dark(#46a3ee, #2374bd) }

.eyebrow {
  color: var(--muted-foreground);
  font: 600 0.72rem/1.4 var(--font-sans);
  letter-spacing: 0.08em;
  text-transform: uppercase;
}
