.habit { font-size: 0.85rem; line-height: 1.5 }
.habit kbd { margin-inline-end: 3px; padding: 0 5px; font-size: 0.85rem; color: var(--gold) }

.hopes { display: grid; gap: 7px; margin: 0 }
.hopes div { display: grid; grid-template-columns: 1fr auto }
.hopes dt { font-weight: 600; color: inherit }
.hopes dd { margin: 0 }
.target { color: var(--gold); font-weight: 600 }
.advice { grid-column: 1 / -1; font-size: 0.8rem; line-height: 1.3; color: var(--faint) }
