.certificate {
  --gold: light-dark(#a8700c, #edb95a);
  display: grid;
  justify-items: center;
  gap: 0.5rem;
  padding: clamp(1.2rem, 3vw, 1.6rem) clamp(0.9rem, 3vw, 2rem);
  overflow: hidden;
  border: 2px solid var(--gold);
  border-radius: 16px;
  outline: 1px solid color-mix(in srgb, var(--gold) 45%, transparent);
  outline-offset: -8px;
  background: radial-gradient(40rem 16rem at 50% 0, color-mix(in srgb, #ffc53d 24%, var(--face)), var(--face));
  text-align: center;
}

.new { margin-bottom: 1.4rem; padding-block: clamp(2.2rem, 5vw, 3rem) 2rem; box-shadow: var(--lift) }

.medal {
  position: relative;
  display: grid;
  place-items: center;
  width: 3.6rem;
  height: 3.6rem;
  border-radius: 50%;
  background: linear-gradient(140deg, #ffd666, #f08a24);
  color: #4a2506;
}

.medal :global(svg) { width: 58%; height: 58% }
.new .medal { width: 5rem; height: 5rem; margin-bottom: 1.5rem }
.medal i { position: absolute; width: 4px; height: 12px; border-radius: 2px; background: #ffc53d; transform: translateY(-3.4rem) }
.medal i:nth-child(2n) { height: 6px; background: #ee5a24 }
.medal i:nth-child(4n) { background: #2f9be0 }

h2 { font-size: 1.9rem; line-height: 1.1 }
.new h2 { font-size: clamp(2.1rem, 6vw, 3.4rem) }
.earned, .keep { color: var(--muted-foreground) }
.keep { margin-top: 0.6rem; font-size: 0.85rem }

dl { display: grid; grid-template-columns: repeat(3, auto); gap: 0; width: min(100%, 34rem); margin: 0.6rem 0; border-block: 1px solid var(--rule) }
dl div { display: flex; flex-direction: column-reverse; justify-content: flex-end; padding: 0.7rem 0.3rem }
dt { margin: 0; color: var(--muted-foreground); font-size: 0.8rem; font-weight: 400; line-height: 1.2 }
dd { margin: 0; font: 600 clamp(1.3rem, 5vw, 2rem)/1.3 var(--font-heading); white-space: nowrap }
ul { display: flex; flex-wrap: wrap; justify-content: center; gap: 0.3rem 1.5rem; max-width: 46rem; margin: 0; padding: 0; list-style: none }
li { display: flex; gap: 0.4rem; margin: 0; font: 1.05rem/1.3 var(--font-heading); text-align: left }
li :global(svg) { flex: none; width: 1em; height: 1.3em; color: var(--success) }

@media (prefers-reduced-motion: no-preference) {
  .new .medal { animation: award 0.7s cubic-bezier(0.3, 1.6, 0.5, 1) backwards }
  .medal i { animation: burst 1s 0.4s ease-out backwards }
}

@keyframes award {
  from { scale: 0 }
}

@keyframes burst {
  from { transform: none; opacity: 0 }
  55% { transform: translateY(-6.5rem); opacity: 1 }
}
