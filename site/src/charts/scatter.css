.zone { fill: var(--wash); opacity: 0.6 }
text:is(.caption, .dot *, .open-dot *) { text-anchor: middle; dominant-baseline: central }
.caption { fill: var(--ink); font: italic 14px var(--font-heading) }

/* An outline keeps these readable over a crowd of dots, which can still be clicked through them. */
.caption, .open-dot text { stroke-width: 5px; stroke-linejoin: round; paint-order: stroke; pointer-events: none }
.caption { stroke: color-mix(in srgb, var(--wash) 60%, var(--card)) }
.caption.quiet, .open-dot text { stroke: var(--card) }

.dot, .open-dot { cursor: pointer }
.dot text { fill: var(--muted-foreground); font-size: 11px }
.dot.misfire text, .open-dot text { fill: var(--ink); font-size: 11.5px; font-weight: 700 }
.dot:hover text { fill: var(--foreground) }

.spot { fill: var(--mark); stroke: var(--card) }
.dot.misfire .spot, .dot:hover .spot, .open-dot .spot { scale: 1.3 }
.dropped .spot { fill: var(--card); stroke: var(--mark); stroke-width: 1.5 }
.halo { fill: var(--wash); fill-opacity: 0.8; stroke: var(--ink); stroke-width: 1.5; pointer-events: none }

/* The open dot hides the focus ring of the one under it, so it shows that too. */
.scatter:has([aria-pressed="true"]:focus-visible) .halo { stroke: var(--foreground); stroke-width: 3 }

/* A dot glides to its new place when its question is corrected. */
@media (prefers-reduced-motion: no-preference) {
  .dot, .open-dot { transition: translate 0.8s ease-in-out }
}
