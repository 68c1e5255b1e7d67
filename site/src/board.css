.board { display: grid; grid-template-columns: minmax(16.3rem, 1fr) repeat(3, minmax(0, 1fr)); gap: 0.85rem }
.deck { position: sticky; top: 0.5rem; align-self: start; padding-right: 0.85rem }
.deck header { display: block; padding: 0.95rem 0 0.8rem }
.deck h2 { font-size: 1.3rem }
.deck header p, .file-buttons p { color: var(--muted-foreground); font-size: 0.83rem }

.cards { flex: 1; display: flex; flex-direction: column; gap: 0.6rem; margin: 0; padding: 0 }
.cards :global(li) { position: relative; display: block; padding: 0; border: 0; background: none; --title-indent: 2rem }
.cards :global(li > button) { position: absolute; top: 0.35rem; left: 0.2rem; z-index: 1 }
.put-back { position: absolute; top: 0.3rem; right: 0.3rem; color: var(--muted-foreground) }

.deck .cards { position: relative; isolation: isolate; min-height: 13.7rem }
.board:not(.holding) .spent .cards { min-height: 0 }

/* These are the edges of the cards that are still to come. */
.stacked .cards::before, .stacked .cards::after {
  content: "";
  position: absolute;
  inset: 0;
  z-index: -1;
  border: 1px solid var(--rule);
  border-radius: var(--radius);
  background: repeating-linear-gradient(45deg, var(--face) 0 6px, var(--paper) 6px 12px);
  box-shadow: var(--lift);
  rotate: 3deg;
}

.stacked .cards::after { rotate: -2deg }

/* The deck is as tall as its tallest card, so that the buttons stay under the pointer. */
.deck:not(.spent) { display: grid; grid-template-rows: auto minmax(17.5rem, auto) auto; align-items: start }
.file-buttons { display: grid; grid-template-columns: repeat(3, 1fr); gap: 0.4rem; margin-top: 0.5rem }
.file-buttons p { grid-column: 1 / -1 }

.file-buttons button {
  flex-direction: column;
  height: auto;
  padding: 0.5rem 0.9rem;
  border: 1px solid color-mix(in srgb, var(--part) 55%, var(--face));
  background: color-mix(in srgb, var(--part) 8%, var(--face));
  color: var(--part);
  font-weight: 600;
  line-height: 1.2;
  white-space: normal;
}

.file-buttons button:hover { background: color-mix(in srgb, var(--part) 18%, var(--face)) }

@media (prefers-reduced-motion: no-preference) {
  .board:not(.holding) .deck :global(.face) { animation: turn-up 0.25s ease-out }
}

@keyframes turn-up {
  from { rotate: 3deg; opacity: 0.3 }
}

@media (hover: none) {
  kbd { display: none }
}

@media (max-width: 62rem) {
  .board { grid-template-columns: repeat(3, minmax(0, 1fr)) }
  .deck { position: static; grid-column: 1 / -1; justify-self: center; width: min(100%, 19rem); padding: 0 0 0.5rem }
  .deck header { display: flex; align-items: baseline; justify-content: space-between; padding-top: 0 }
}

@media (max-width: 46rem) {
  .board { grid-template-columns: minmax(0, 24rem); justify-content: center }
}
