.onward { display: grid; gap: 10px }

/* Below the map, the button keeps to the left. pressing_again.css says why. */
@media (max-width: 860px), (orientation: portrait) {
  .onward:has(.footnote) { grid-template-columns: var(--onward-width) 1fr; gap: 4px 10px; align-items: center }
  .onward:has(.footnote) button { grid-row: span 2; height: auto; padding: 6px; white-space: normal }
}
