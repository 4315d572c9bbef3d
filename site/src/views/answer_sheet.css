.answer-sheet { width: min(48rem, 100vw - 1.5rem); max-width: none }

ol { columns: 13rem; margin: 0; padding: 0; font-size: 0.85rem; font-variant-numeric: tabular-nums }
li { display: flex; gap: 0.6rem; align-items: center; margin: 0; padding: 0.2rem; border-radius: 1rem; break-inside: avoid }
.corrected { background: var(--warning-soft); font-weight: 700 }
.dropped .position { text-decoration: line-through }
.dropped .bubbles { opacity: 0.45 }

.position { width: 1.6rem; color: var(--muted-foreground); text-align: end }
.marks { white-space: nowrap }
.bubbles { display: flex; gap: 0.2rem }
.bubbles .bubble { width: 1.5rem; height: 1.5rem; font-size: 0.7rem }
.bubble:not(.filled) { border-color: var(--border); color: var(--muted-foreground) }
.bubbles .bubble.key { border: 2px solid var(--success-mark) }

.figures { padding-bottom: 0.75rem; border-bottom: 1px solid var(--border) }
.figures > div { flex: 1 0 8rem; min-width: 0 }
.figures dt { white-space: normal; overflow-wrap: anywhere }
.figures .rank { font-size: 0.85rem; font-weight: 400 }
