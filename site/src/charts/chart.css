.chart { display: block; width: 100%; height: auto }
text { fill: var(--muted-foreground); font-size: 11px; text-anchor: middle }
.value-tick { text-anchor: end; dominant-baseline: central }
.rule { stroke: var(--border) }
.zero { stroke: var(--foreground) }

.trace { fill: var(--line) }
polyline { fill: none; stroke: var(--line); stroke-width: 2; stroke-linejoin: round }
.dashed polyline { stroke-dasharray: 4 4 }

.flag { fill: currentColor; color: var(--muted-foreground) }
.flag.early { color: #d92d20 }
.flag line { stroke: currentColor; stroke-dasharray: 2 3 }
.flag text { fill: #fff; font-weight: 700 }

.legend { display: flex; flex-wrap: wrap; gap: 0 0.75rem; margin: 0.25rem 0 0; padding: 0; list-style: none; font-size: 0.78rem }
.legend li { display: flex; align-items: center; gap: 0.3rem; margin: 0 }
.legend li::before { content: ""; width: 0.9rem; border-top: 3px solid var(--line) }
.legend .dashed::before { border-top-style: dotted }

.room-0 { --line: #e2622b }
.room-1 { --line: #2f9e62 }
.room-2 { --line: #b459c9 }
.room-3 { --line: #2f7fe0 }
.room-4 { --line: #c39a06 }
.room-5 { --line: #e5477e }
.room-6 { --line: #17a5b3 }
.room-7 { --line: #96714f }
.room-8 { --line: #7d8696 }
