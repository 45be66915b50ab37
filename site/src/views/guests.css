.party { display: flex; align-items: center; gap: 12px }
.party svg { width: 68px; height: 64px; flex: none; border-radius: 10px; background: linear-gradient(#9fcde6 82%, #58984c 0) }
.party h2 { font-size: 1.2rem; line-height: 1.15; color: inherit }
.party p { font-size: 0.85rem; line-height: 1.3; color: inherit; opacity: 0.8 }
