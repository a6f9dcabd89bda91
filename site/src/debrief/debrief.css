.debrief { width: min(56rem, 100vw - 1rem); max-width: none; padding-bottom: 0 }

.outcome { display: flex; flex-wrap: nowrap; align-items: center; justify-content: start; gap: 1rem; padding: 1rem 1.25rem; border-radius: 12px; color: #fff }
.outcome :global(svg) { flex: none; width: 2.5rem; height: 2.5rem }
.outcome h2 { margin: 0; font-size: 1.5rem; outline: none }
.outcome p { margin: 0; color: inherit }
.timing, .held-back, .wrong-radiator { font-weight: 700 }
.balanced { background: #1c7549 }
.running_hot { background: #b8431a }
.left_cold { background: #26589e }

.choices { position: sticky; bottom: 0; z-index: 5; padding-block: 0.75rem; border-top: 1px solid var(--border); background: inherit }
