.help { display: grid; gap: 0.6rem }
h3 { margin-top: 0.3rem; font-size: 1.1rem }
.formulas { display: grid; grid-template-columns: repeat(3, 1fr); gap: 0.4rem }

.formula {
  display: flex;
  flex-wrap: wrap;
  align-items: center;
  justify-content: center;
  gap: 0.1rem 0.3rem;
  padding: 0.5rem 0.2rem;
  border-radius: var(--radius);
  background: color-mix(in srgb, var(--part) 10%, var(--face));
  color: var(--part);
  text-align: center;
}

.formula b { width: 100%; font-size: 0.78rem }
.sigma { font: 1.7rem var(--font-heading) }
.fraction { display: grid; font: 1.15rem/1.35 var(--font-heading) }
.fraction i:last-child { padding-inline: 0.3rem; border-top: 1px solid }
