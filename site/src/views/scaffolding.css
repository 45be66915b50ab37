.pole-edges, .poles { fill: none; stroke-linecap: round }
.pole-edges { stroke: #17121c; stroke-width: 7 }
.poles { stroke: #f0b868; stroke-width: 4 }

.warning-board { fill: #ff7a1f; stroke: #17121c; stroke-width: 2 }
.stripes { fill: #fff6e6 }
