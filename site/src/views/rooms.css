.mortar { fill: none; stroke: #17121c; stroke-width: 17; stroke-linejoin: round }
.stones { fill: none; stroke: #8b8494; stroke-width: 12; stroke-dasharray: 15 2 9 2 19 2; stroke-linejoin: round }
.ladder { fill: none; stroke: #b98d55; stroke-width: 2.2 }
.boarded { fill: #17121c }
.planks { stroke: #a97c48; stroke-width: 4.5 }

/* Furnishings fade into the wall, so that doors, keys, chests and drains stand out. */
.furnishings { fill-opacity: 0.62; stroke-opacity: 0.62 }
