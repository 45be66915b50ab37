.smear { fill: none; stroke: #8fe06a; stroke-opacity: 0.6; stroke-width: 2.5; stroke-linejoin: round }
.arrow { fill: #b9f59c; stroke: #17301c; stroke-width: 0.8 }

.ghost-key { opacity: 0.75; scale: 0.8 }
.ghost-key circle { fill: #17301c99; stroke: #eaffd8; stroke-width: 1.8; stroke-dasharray: 4 4 }

@media (prefers-reduced-motion: no-preference) {
  .ghost-key { animation: hover 1.3s ease-in-out infinite alternate }
}

@keyframes hover { to { translate: 0 -5px; opacity: 0.5 } }
