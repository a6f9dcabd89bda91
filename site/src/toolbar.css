.toolbar {
  position: sticky;
  top: 0;
  z-index: 2;
  display: flex;
  flex-wrap: wrap;
  align-items: end;
  justify-content: space-between;
  gap: 0.5rem 1rem;
  padding-block: 0.4rem 0.7rem;
  background: var(--background);
}

.caption { display: block; margin-bottom: 0.15rem; color: var(--muted-foreground); font-size: 0.8rem }
.face { display: flex; align-items: center; gap: 0.4rem; min-height: 2.3rem }
.toolbar > button, .face > button { min-height: 2.3rem }
.dial { font-size: 0.875rem }
.clock { min-width: 13.5rem }
.water, .elapsed { font-size: 1.25rem; font-weight: 700; font-variant-numeric: tabular-nums; line-height: 1 }

@media (width < 46rem) {
  .toolbar { gap: 0.25rem 0.4rem; padding-bottom: 0.4rem }
  .clock { min-width: 12.5rem }
  .elapsed { font-size: 1.05rem }
  .caption { margin: 0; font-size: 0.72rem }
  button { padding-inline: 0.55rem }
}
