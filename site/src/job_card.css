.job-card { display: grid; gap: 0.5rem; margin-top: 0.5rem; padding: 0.9rem 1rem; border: 1px solid var(--border); border-radius: 14px; background: var(--card) }
header { display: grid; grid-template-columns: minmax(0, 1fr) auto; align-items: center }
h2 { margin: 0; font-size: 1rem }
p { margin: 0 }
.copying { grid-column: 1 / -1; font-size: 0.9rem }
.uncopied { overflow-wrap: anywhere; user-select: all }
.complaint { font-family: Georgia, serif; font-size: 1.1rem; font-style: italic; line-height: 1.3 }
.goal, .refitting { font-size: 0.9rem }
strong { color: var(--primary-text) }

@media (width < 68rem) {
  .job-card { order: -1; width: 100% }
}
