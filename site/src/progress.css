footer { display: flex; align-items: center; justify-content: space-between; margin-top: 1rem }
.pips { display: inline-flex; gap: 2px; margin-right: 0.5rem; vertical-align: -2px }
.pips i { width: 10px; height: 14px; border-radius: 2px; background: var(--rule) }
.pips .lit { background: var(--success-mark) }
.summary { display: grid; gap: 1.2rem; margin-bottom: 1.2rem }
.summary:empty { display: none }
