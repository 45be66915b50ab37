.notes { border-color: var(--gold) }
.warning-note { font-size: 0.85rem; line-height: 1.35; color: var(--alarm) }
