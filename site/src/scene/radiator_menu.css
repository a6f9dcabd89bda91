.refit { position: absolute; left: 0.8em; top: calc(78 * var(--unit)) }

.refit > :global(button) {
  width: min-content;
  height: auto;
  min-height: 0;
  padding: 0.25em 0.5em;
  border: 1px solid #5c4a4a;
  border-radius: 0.6em;
  background: #fffffff0;
  color: #33262a;
  font-size: 0.88em;
  font-weight: 600;
  line-height: 1.1;
  white-space: normal;
}

@media (hover: hover) { .refit > :global(button:hover) { background: #fff0b0 } }

/* The menu is inside its room's panel, but mustn't shrink with the picture. */
.refit :global(.sizes) { font-size: 0.875rem }
.refit :global(.sizes button) { scroll-margin-top: 0 }
.loss { max-width: 18rem; margin: 0; padding: 0.4rem 0.5rem; line-height: 1.3 }
.size { min-width: 9.5em; font-weight: 600 }

@media (width < 46rem) {
  .refit { position: static; display: flex; grid-column: 1 / -1; align-items: center; gap: 0.6rem }
  .fitted { padding: 0.2em 0.6em; border-radius: 0.4em; background: #1c7549; color: #fff; font-weight: 700 }
  .refit > :global(button) { width: auto; height: 2.5em; padding: 0 0.9em; border-radius: 2em; font-size: 0.95em }
}
