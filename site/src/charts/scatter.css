.zone rect { fill: var(--wash); opacity: 0.6 }
.zone text { fill: var(--ink); font: italic 14px var(--font-heading); text-anchor: end }

.dot { cursor: pointer }
.dot text { fill: var(--muted-foreground); font-size: 11px; text-anchor: middle; dominant-baseline: central }
.dot:is(.misfire, .selected) text { fill: var(--ink); font-size: 11.5px; font-weight: 700 }
.dot:hover text { fill: var(--foreground) }

.spot { fill: var(--mark); stroke: var(--card) }
.dot.misfire .spot, .dot:hover .spot { scale: 1.3 }
.dot.dropped .spot { fill: var(--card); stroke: var(--mark); stroke-width: 1.5 }
.halo { fill: var(--mark); opacity: 0.25; pointer-events: none }

/* A dot glides to its new place when its question is corrected. */
@media (prefers-reduced-motion: no-preference) {
  .dot { transition: translate 0.8s ease-in-out }
}
