.plaque {
  display: grid;
  justify-items: center;
  gap: 10px;
  padding: 28px 24px;
  border-radius: 14px;
  background: var(--parchment);
  color: var(--ink);
  text-align: center;
  outline: 3px double #8c2f28;
  outline-offset: -11px;
}

.plaque svg { width: 130px; height: auto }
.plaque h2 { font-size: 1.8rem; line-height: 1.1; color: inherit }
.publisher { font-size: 0.75rem; font-weight: 700; letter-spacing: 0.12em; text-transform: uppercase; color: #8c2f28 }
.entry { font: italic 1.05rem/1.35 var(--font-serif) }
.score b { font: 700 2.8rem/1 var(--font-serif); color: #8c2f28 }
.rosettes { display: flex; align-items: center; gap: 6px; font-weight: 600 }
.record { font-size: 0.8rem }
