h2 { display: flex; align-items: baseline; justify-content: space-between; margin: 0; font-size: 0.95rem }
small { font-size: 0.78rem; font-weight: 400 }
.unclipped { margin: 0.4rem 0 0; padding: 0.75rem; border: 1px dashed var(--border); border-radius: var(--radius); font-size: 0.85rem }
section { flex: 1 1 18rem }
