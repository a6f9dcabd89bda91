.foreman { display: flex; align-items: center; gap: 0.75rem; min-height: 3.9rem; margin-top: 0.6rem; padding: 0.5rem 1rem; border: 1px solid var(--border); border-radius: 14px; background: var(--card) }
.foreman :global(svg) { flex: none; width: 1.7rem; height: 1.7rem; color: #d99a00 }
.tip { flex: 1; margin: 0; font-size: 0.95rem }
label { flex: none; margin: 0 }

@media (width < 46rem) {
  .foreman { order: -1; margin: 0 0 0.25rem }

  /* There's room for the longest tip, so that a new one doesn't move the buttons below. */
  .foreman:has(:checked) { min-height: 7.5rem }
  .tip { font-size: 0.85rem }
  .foreman :global(svg) { display: none }
}
