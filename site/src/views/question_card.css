#question { container-type: inline-size }

.verdict { padding: 0.6rem 0.85rem; border-radius: var(--radius); background: var(--wash); color: var(--foreground) }
.verdict b { margin-right: 0.3em; color: var(--ink) }

.evidence { display: grid; grid-template-columns: minmax(0, 1fr); gap: 1rem; align-items: center }

@container (min-width: 36rem) {
  .evidence { grid-template-columns: minmax(0, 4fr) minmax(0, 5fr) }

  /* The toppers' line runs under both the options and the chart. */
  .across { grid-area: 2 / 1 / auto / -1 }
}

.options { display: grid; gap: 0.35rem }

/* The row's background is its bar, and the view sets how wide that is. */
.option {
  display: flex; gap: 0.55rem; align-items: center; width: 100%; padding: 0.35rem 0.6rem;
  border: 1px solid var(--border); border-radius: var(--radius);
  background: linear-gradient(color-mix(in srgb, var(--mark) 16%, transparent) 0 0) no-repeat;
  font-variant-numeric: tabular-nums; text-align: start;
}
.option:enabled:hover { border-color: var(--mark) }
.option[aria-pressed="true"] { border-color: var(--mark); box-shadow: 0 0 0 1px var(--mark) }
.option:disabled { color: inherit; cursor: default; opacity: 1 }
.wording { flex: 1; line-height: 1.2; white-space: normal }
.count { font-size: 0.8rem }
.share { min-width: 2.3rem; text-align: end }
