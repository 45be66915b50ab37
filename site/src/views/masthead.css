.masthead { display: flex; flex-wrap: wrap; align-items: center; gap: 4px 20px; padding: 10px 0 }
h1 { display: flex; align-items: center; gap: 8px; margin-inline-end: auto; font-size: 1.5rem; color: var(--parchment) }

.days { display: flex; gap: 3px; margin: 0; padding: 0; list-style: none }
.days li { display: grid; width: 44px; margin: 0; padding: 3px 0; border-radius: 7px; background: var(--panel); text-align: center; line-height: 1.2 }
.days li[aria-current] { box-shadow: inset 0 0 0 1.5px var(--slime) }
.days span { font-size: 0.7rem; color: var(--faint) }
.days b { font-size: 0.85rem; color: var(--gold) }

@media (max-width: 860px) {
  h1 { font-size: 1.15rem }
  .days { order: 1; width: 100% }
  .days li { flex: 1 }
}
