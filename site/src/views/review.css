.review { display: grid; gap: 10px; padding: 16px; border-radius: 4px 14px 14px 4px; border-inline-start: 6px solid #8c2f28; background: var(--parchment); color: var(--ink) }

.dateline { display: flex; justify-content: space-between; font-size: 0.75rem; font-weight: 700; letter-spacing: 0.05em; text-transform: uppercase; color: #8c2f28 }
blockquote { margin: 0; padding: 0; border: 0; font: italic 1.15rem/1.3 var(--font-serif); color: inherit }

.mark { display: grid; grid-template-columns: 1fr auto; align-items: center; padding-top: 8px; border-top: 1px solid #35261b30 }
.mark h3 { font-size: 0.95rem; color: inherit }
.mark p { grid-column: 1 / -1 }
.stars { font-size: 1.15rem; line-height: 1; letter-spacing: 0.05em; color: #8a7654 }
.earned { color: #b8620c }
.figure { font-size: 0.8rem; font-weight: 600; color: #8c2f28 }
.comment { font-size: 0.85rem; line-height: 1.3 }

.blame { display: flex; gap: 8px; padding: 10px; border-radius: 8px; background: #8c2f28; color: #fffaea; line-height: 1.35 }

@media (prefers-reduced-motion: no-preference) {
  .earned { animation: count-up 0.7s steps(5, end) }
}

@keyframes count-up { from { clip-path: inset(0 100% 0 0) } to { clip-path: inset(0) } }
