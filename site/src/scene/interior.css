.wall { fill: #fdf5e4 }
.chill { fill: #8fc2f7 }
.glow { fill: #ffc08c }
.furniture { fill: #4a3a3a; fill-rule: evenodd; opacity: 0.28 }
.radiator-back { fill: #6f6670 }
.fin { fill: color-mix(in oklab, #e8431c var(--heat), #dfe9f5); stroke: #6f6670; stroke-width: 0.8 }
.spindle { stroke: #51463a; stroke-width: 4; stroke-linecap: round }
.valve-body { fill: #d6a843; stroke: #7d5f1c }
.new-tag rect { fill: #1c7549; stroke: #fff }
.new-tag text { fill: #fff; font-size: 13px; font-weight: 700; text-anchor: middle; dominant-baseline: central }

@media (width < 46rem) {
  .new-tag > * { scale: 1.8 }
}
