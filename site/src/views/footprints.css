.fresh { --tread: #fff3cf }
.shortcut { --tread: #4fe3e8 }
.retraced { --tread: #ff6a4d }

.edging { stroke: #17121c; stroke-opacity: 0.7; stroke-width: 7; stroke-linecap: round }
.tread { stroke: var(--tread); stroke-width: 3; stroke-linecap: round }
.tread.shortcut { stroke-width: 6 }
.tread.retraced { stroke-dasharray: 6 7 }

.step circle { fill: #17121cd8; stroke: #fff3cf }
.step text { fill: #fff3cf; font-size: 13px; font-weight: 700; text-anchor: middle }

.culprit circle { fill: none; stroke: #ff6a4d; stroke-width: 4.5 }

.legend { display: flex; flex-wrap: wrap; gap: 2px 16px; margin: 0; padding: 0 4px; list-style: none; font-size: 0.8rem; color: var(--faint) }
.legend li { display: flex; align-items: center; gap: 6px; margin: 0 }
.legend i { width: 22px; border-top: 3px solid var(--tread) }
.legend .shortcut { border-top-width: 6px }
.legend .retraced { border-top-style: dashed }

@media (prefers-reduced-motion: no-preference) {
  .culprit circle { animation: throb 0.7s ease-in-out infinite alternate }
}

@keyframes throb { to { scale: 1.2; opacity: 0.55 } }
