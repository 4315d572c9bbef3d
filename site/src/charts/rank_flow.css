.rank-flow { max-width: none }

path { fill: none; stroke: var(--mark) }
.named path { stroke: var(--ink); stroke-width: 2.5 }
.named path.outline { stroke: var(--card); stroke-width: 6 }
.named circle { fill: var(--ink); stroke: var(--card) }

.extremes { display: flex; flex-wrap: wrap; gap: 0.2rem 2rem; justify-content: center }
