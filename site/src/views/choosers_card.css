#choosers { container-type: inline-size; border-color: var(--mark) }

.halves { display: grid; grid-template-columns: minmax(0, 1fr); gap: 1.25rem 2rem; align-items: start }

@container (min-width: 34rem) {
  .halves { grid-template-columns: minmax(0, 2fr) minmax(0, 1fr) }
}

.half { display: grid; grid-template-columns: minmax(0, 1fr); gap: 0.75rem }
.finding { margin-top: -0.6rem }

.entry {
  display: grid; grid-template-columns: minmax(0, 1fr) auto; gap: 0.15rem 0;
  width: 100%; padding: 0; font-size: 0.9rem; text-align: start; white-space: normal;
}
.title { line-height: 1.3; overflow-wrap: anywhere }
.entry .note { font-size: 0.8rem }
.stands-out .title { font-weight: 700 }
button:hover .title { text-decoration: underline }

.bar { position: relative; display: flex; grid-column: 1 / -1; height: 9px; background: var(--secondary) }
.wrong { background: var(--mark) }
.blank { background: repeating-linear-gradient(135deg, var(--input) 0 2px, transparent 0 4px) }
.usual { width: 2px; background: var(--foreground) }
.bar .usual { position: absolute; inset-block: -3px; margin-left: -1px }

.legend { display: flex; flex-wrap: wrap; gap: 0 0.9rem; align-items: baseline }
.legend i { display: inline-block; height: 0.8em; margin-right: 0.35em }
.legend i:not(.usual) { width: 0.8em }
.names { margin-top: 0.5rem; font-size: 0.85rem }
