.outlined { stroke: #17121c; stroke-width: 1.5; stroke-linejoin: round }
.key-edge, .key-stem { fill: none; stroke-linecap: round; stroke-linejoin: round }
.key-edge { stroke: #17121c; stroke-width: 6 }
.key-stem { stroke-width: 3.2 }

.brickwork { fill: #e2571e; stroke: #17121c; stroke-width: 2 }
.joints { fill: none; stroke: #fff1dc; stroke-width: 2.2 }

.flat { rotate: 90deg }
.bars, .padlock { transition: 0.35s }
.open .bars { translate: 0 -19px; scale: 1 0.14 }
.open .padlock { opacity: 0.4; scale: 0.7 }

.inline { width: 1.7em; height: 1.7em; flex: none; overflow: visible }
.rosette { width: var(--rosette-size, 1.7em); height: var(--rosette-size, 1.7em) }

@media (prefers-reduced-motion: no-preference) {
  .jelly { animation: wobble 0.8s ease-in-out infinite alternate }
}

@keyframes wobble { to { scale: 1.08 0.9 } }
