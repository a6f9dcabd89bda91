.stepper {
  display: flex;
  align-items: center;
  padding: 0.2em;
  border: 1px solid var(--border);
  border-radius: 0.7em;
  background: var(--card);
  color: var(--foreground);
}

output { flex: 1; min-width: 4.6em; text-align: center; font-weight: 700; font-variant-numeric: tabular-nums }

button {
  display: grid;
  flex: none;
  place-items: center;
  width: 2.1em;
  height: 2.1em;
  min-height: 0;
  padding: 0;
  border-radius: 0.5em;
  background: var(--foreground);
  color: var(--background);
  font-size: 1em;
  cursor: pointer;
  touch-action: manipulation;
}

button:hover:enabled { background: var(--primary); color: var(--primary-foreground) }
button:disabled { opacity: 0.2; cursor: default }
