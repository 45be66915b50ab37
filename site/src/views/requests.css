.request { display: grid; grid-template-columns: 1fr auto; align-content: start; align-items: baseline; gap: 3px 10px; margin: 0; padding: 8px 10px; border-radius: 10px; background: #ffffff0c; line-height: 1.3 }
.request .eyebrow, .wish { grid-column: 1 / -1 }
.wish { font: italic 0.95rem/1.3 var(--font-serif); color: var(--parchment) }
.measure { font-size: 0.8rem; color: var(--faint) }
.so-far, .wanted { font-weight: 600; color: var(--gold); font-variant-numeric: tabular-nums }
.met { color: var(--slime) }

.outcome { display: flex; align-items: center; gap: 8px; padding-top: 8px; border-top: 1px solid color-mix(in srgb, currentColor 19%, transparent); font-size: 0.85rem; font-weight: 600; line-height: 1.3 }

.requests { display: grid; grid-template-columns: repeat(auto-fit, minmax(min(300px, 100%), 1fr)); gap: 8px; margin: 0; padding: 0; list-style: none }

.bookings[open] { display: grid; gap: 12px; width: min(480px, 94vw) }
header { display: flex; align-items: center; justify-content: space-between; gap: 8px; margin: 0 }
