ul { margin: 0.2rem 0 0; padding: 0; list-style: none }

li {
  display: flex;
  flex-wrap: wrap;
  align-items: center;
  justify-content: space-between;
  gap: 0.1rem 1rem;
  margin: 0;
  padding: 0.5rem 0;
  border-bottom: 1px solid var(--rule);
}

.rule-name { font: 1.05rem/1.3 var(--font-heading) }
b { display: flex; align-items: center; gap: 0.4rem; font-size: 0.88rem; font-weight: 600; white-space: nowrap }
.overcome { color: var(--success) }
.steps { display: flex; gap: 3px }
.steps i { width: 11px; height: 11px; border: 1.5px solid var(--muted-foreground); border-radius: 50% }
.steps .done { border-color: var(--success-mark); background: var(--success-mark) }
p { margin-top: 0.5rem; color: var(--muted-foreground); font-size: 0.8rem }
