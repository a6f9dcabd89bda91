rect { fill: #0c2f3d; stroke: #8ff0ff }
text { fill: #c9f8ff; font-size: 15px; font-weight: 700; text-anchor: middle; dominant-baseline: central }

@media (width < 46rem) {
  rect, text { scale: 1.8 }
}
