.lowest { display: flex; flex-wrap: wrap; align-items: center; gap: 0.75rem 2.5rem }
h3, p, dd { margin: 0 }
.figure { color: var(--primary-text); font-size: 3.5rem; font-weight: 700; line-height: 1.1 }
.note { font-size: 0.8rem }

.comparison { display: grid; flex: 1 1 20rem; grid-template-columns: auto 1fr auto; gap: 0.4rem 0.75rem; margin: 0; font-size: 0.85rem }
.entry { display: grid; grid-column: 1 / -1; grid-template-columns: subgrid; align-items: center; color: var(--muted-foreground) }
.bar { display: block; padding: 0.2rem 0.5rem; border-radius: 6px; background: var(--border); color: var(--foreground); font-weight: 700; text-align: end }
.own, .own dt { color: var(--foreground); font-weight: 700 }
.own .bar { background: var(--primary); color: var(--primary-foreground) }
.caveat { display: block; width: min-content; min-width: 100%; font-weight: 400 }
