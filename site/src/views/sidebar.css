.onward { display: grid; gap: 10px }

/* Below the map, this keeps to the left, as "Open the dungeon" keeps to the right. So wherever the
   page scrolls to, a second press doesn't spend the new evening. */
@media (max-width: 860px), (orientation: portrait) {
  .onward:has(.footnote) { grid-template-columns: 40% 1fr; gap: 4px 10px; align-items: center }
  .onward:has(.footnote) button { grid-row: span 2; height: auto; padding: 6px; white-space: normal }
}
