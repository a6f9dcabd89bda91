.clip, .drop {
  position: absolute;
  translate: -50% -50%;
  border-radius: 1em;
  font-size: 0.95em;
  font-weight: 700;
  white-space: nowrap;
}

.clip {
  top: calc(136 * var(--unit));
  display: flex;
  align-items: center;
  justify-content: center;
  gap: 0;
  min-width: 2.1em;
  height: 2.1em;
  min-height: 0;
  padding: 0;
  border: 1.5px dashed #5c4a4a;
  background: #fffffff0;
  color: #33262a;
  cursor: pointer;
}

@media (hover: hover) { .clip:hover { background: #fff0b0 } }
.clip[aria-pressed="true"] { height: 1.8em; padding: 0 0.5em 0 0.2em; border-style: solid; background: #ffe066 }
.inlet { left: calc(var(--inlet-x) * var(--unit)) }
.outlet { left: calc(var(--outlet-x) * var(--unit)) }
.side { display: none }

.drop {
  left: calc((var(--inlet-x) + var(--outlet-x)) / 2 * var(--unit));
  top: calc(61 * var(--unit));
  padding: 0.1em 0.55em;
  background: #33262a;
  color: #ffe066;
}

@media (width < 46rem) {
  .clips { display: flex; flex-wrap: wrap; grid-column: 1 / -1; align-items: center; gap: 0.4rem }
  .clip, .drop { position: static; translate: none }
  .clip, .clip[aria-pressed="true"] { gap: 0.25em; height: 2.5em; padding: 0 0.7em 0 0.4em; border-radius: 2em }
  .side { display: inline; font-weight: 400 }
}
