.pipe, .current { fill: none; stroke-linecap: round; stroke-linejoin: round }
.pipe.supply { stroke: #e8603c }
.pipe.back { stroke: #4f93d6 }
.bore-wide { stroke-width: 9 }
.bore-standard { stroke-width: 6.5 }
.bore-microbore { stroke-width: 3 }
.current { stroke: #fff; stroke-width: 2.5; stroke-dasharray: 0 16; opacity: 0.8 }

.pump-case { fill: #dfe4ec }
.pump-feet { stroke: #8a93a5; stroke-width: 10 }
.pump-grille { fill: #272d3b }
.pump-vents { stroke: #a6aebd; stroke-width: 3; stroke-linecap: round }
.pump-display { fill: #ffb48f; font-size: 17px; font-weight: 700; text-anchor: middle }
.fan { fill: #97a3b9 }

@media (prefers-reduced-motion: no-preference) {
  .current { animation: flow linear infinite }
  .current.back { animation-direction: reverse }
  .turning { animation: turn 1.6s linear infinite }
}

@keyframes flow { to { stroke-dashoffset: -16 } }
@keyframes turn { to { rotate: 360deg } }
