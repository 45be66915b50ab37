.masthead { display: flex; flex-wrap: wrap; align-items: center; gap: 4px 16px; padding: 10px 0 }
.masthead h1 { flex: 1; display: flex; align-items: center; gap: 8px; font-size: 1.5rem; white-space: nowrap; color: var(--parchment) }
.menu { display: flex }

.days { display: flex; gap: 3px }
.days button { display: grid; gap: 0; justify-items: center; width: 50px; padding: 3px 0; border-radius: 7px; background: var(--panel); line-height: 1.2; opacity: 1 }
.days button:enabled:hover { background: var(--line) }
.days button[aria-current] { box-shadow: inset 0 0 0 1.5px var(--slime) }
.days span { font-size: 0.7rem; color: var(--faint) }
.days b { --rosette-size: 1.1em; display: flex; align-items: center; font-size: 0.85rem; color: var(--gold) }

.guest-book > button { margin: 0; width: 100% }
.guest-book[open] { display: grid; gap: 10px; width: min(400px, 94vw); padding: 12px }

/* Here the days share a line with the menu, which leaves no room for its words. */
@media (860px < width <= 1070px) {
  .menu span { display: none }
}

@media (max-width: 860px) {
  .masthead { gap: 4px }
  .masthead h1 { font-size: 1.15rem }
  .days { order: 1; width: 100% }
  .days button { flex: 1 }
}

@media (max-width: 350px) {
  .masthead h1 { gap: 4px; font-size: 1rem }
  .menu button { padding-inline: 7px }
  .days b { font-size: 0.75rem }
}
