/* --unit is one unit of the picture's viewBox, so the panel scales with the room under it. */
.room {
  --unit: calc(100cqw / var(--picture-width));
  position: absolute;
  left: calc(var(--x) * var(--unit));
  top: calc(var(--y) * var(--unit));
  width: calc(280 * var(--unit));
  height: calc(150 * var(--unit));
  font-size: calc(14 * var(--unit));
  font-variant-numeric: tabular-nums;
  line-height: 1.15;
  background: none;
  color: #33262a;
}

.climate { position: absolute; left: 1em; top: 0.7em }
.climate > * { margin: 0 }
h3 { font-size: 1.05em; font-weight: 600; line-height: inherit }
.air { font-size: 2em; font-weight: 700; letter-spacing: -0.02em }
.target { font-size: 0.88em }
.cold .climate { color: #0f3f7d }

.valve { position: absolute; right: 0.8em; top: 0.7em }
.notch { font-size: 0.95em }
.pips { display: flex; justify-content: center; gap: 0.12em; margin-top: 0.2em }
.pips i { width: 0.33em; height: 0.45em; border-radius: 0.1em; background: #ddd3ca }
.pips .lit { background: #d9501f }

/* On a phone the picture is too small to press, so the panels become cards below it. */
@media (width < 46rem) {
  .room {
    position: static;
    display: grid;
    grid-template-columns: 1fr auto;
    align-items: center;
    gap: 0.5rem;
    width: auto;
    height: auto;
    margin-top: 0.5rem;
    padding: 0.7rem 0.8rem;
    border-radius: 14px;
    background: #ffe2c2;
    font-size: 0.95rem;
  }

  .cold { background: #c6dff6 }
  .climate, .valve { position: static }
  .air { font-size: 1.6em }
  .valve { font-size: 1.15rem }
}
