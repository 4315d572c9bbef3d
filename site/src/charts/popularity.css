.popularity { max-width: 28rem }

.curve { cursor: pointer; transition: opacity 0.2s }
.curve line { stroke: var(--mark); stroke-width: 2; stroke-linecap: round }
.curve circle { fill: var(--mark); stroke: var(--card) }
.curve text { fill: var(--mark); font-weight: 700; dominant-baseline: central }

.curve.key { cursor: default }
.curve.key line { stroke-width: 4 }
.curve.answer-blank line { stroke-dasharray: 2 5 }
.curve.faded { opacity: 0.25 }
