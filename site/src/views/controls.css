.controls { grid-area: 1 / 1 / -1 / -1; display: flex; flex-wrap: wrap; align-items: center; gap: 8px; padding: 14px; border-radius: 12px; background: var(--panel) }
.controls input { flex: 1; min-width: 120px }
.below { flex-basis: 100% }
.play { min-width: 9.2em }

@media (max-width: 560px), (orientation: landscape) and (max-height: 500px) {
  .controls { padding: 8px }
  .controls input { order: -1; flex-basis: 100% }
  .controls button { flex: 1 }
}

/* Here they're beside the map, in whatever width it leaves. */
@media (orientation: landscape) and (max-height: 500px) {
  .controls input { min-width: 0 }
  .controls button { padding-inline: 6px }
  .play { min-width: min(9.2em, 100%); white-space: normal }
}
