.help[open] { display: grid; gap: 12px; width: min(860px, 94vw); max-width: none; font-size: 0.92rem; line-height: 1.45 }
header { display: flex; align-items: center; justify-content: space-between; margin: 0 }
h2 { font-size: 1.5rem }
h3 { font-size: 1.05rem; color: var(--slime) }

.parts { display: grid; grid-template-columns: repeat(auto-fit, minmax(220px, 1fr)); gap: 10px }
.parts section { display: grid; align-content: start; gap: 4px; padding: 12px; border-radius: 10px; background: #ffffff0c }
ul { margin: 0 }
