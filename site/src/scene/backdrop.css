.sky { fill: url(#sky) }
.flake { fill: #fff; opacity: 0.45 }
.moon { fill: #f6edcf }
.weather { fill: #dbe7fb; font-size: 17px; font-weight: 600 }
.fir { fill: #1d3a48 }
.earth { fill: #2a2630 }
.snow { fill: #e9f0fb }
.brick { fill: #a8644b }
.gap { fill: #3a333b }
.roof { fill: #4c4258 }
.roof-snow { fill: none; stroke: #e9f0fb; stroke-width: 9; stroke-linejoin: round; stroke-linecap: round }
