@import "stet/look";

@palette { color: #27488f; gray: warm }

/* The page is an answer sheet on a desk: warm paper, blue ink and an examiner's red pen. */
:root {
  --font-size: 15px;
  --font-heading: "Iowan Old Style", Charter, Georgia, "Liberation Serif", serif;
  --radius: 8px;
  --desk: light-dark(#f6f2ea, #141312);
}

html, body { background: var(--desk) }
h2, h3, p { margin: 0 }
main { max-width: 88rem; margin: 0 auto; padding: 1.25rem clamp(0.75rem, 2.5vw, 2rem) 3rem }
h1 { font-size: clamp(1.7rem, 4vw, 2.3rem); line-height: 1.15 }
h1 em { color: var(--destructive) }
h2 { font: 700 1.45rem/1.25 var(--font-heading); text-wrap: pretty }
h3 { font: 600 1rem var(--font-sans) }

.masthead { margin-bottom: 0.75rem; display: flex; flex-wrap: wrap; gap: 0.75rem 2rem; justify-content: space-between; align-items: center }
.masthead hgroup { min-width: 0; overflow-wrap: anywhere }
.masthead select { width: auto }
.card { min-width: 0; padding: clamp(0.9rem, 2vw, 1.4rem); scroll-margin: 1rem }
.card > header { margin: 0 }
[role="tablist"] { margin-bottom: 1rem; font-weight: 600 }
.results :is(th, td) { padding-inline: 0.4rem }
.top-list tbody :is(th, td) { height: auto; padding-block: 0.3rem; white-space: normal; overflow-wrap: anywhere }
h2, p, .note { overflow-wrap: anywhere }
.note { color: var(--muted-foreground); font-size: 0.85rem }

.workbench, .results { display: grid; grid-template-columns: minmax(0, 1fr); gap: 1rem; align-items: start }

@media (min-width: 62rem) {
  .workbench { grid-template-columns: minmax(0, 5fr) minmax(0, 6fr) }
  .results { grid-template-columns: 15rem minmax(0, 1fr) }
}

@media (min-width: 62rem) and (min-height: 46rem) {
  .overview { position: sticky; top: 1rem }
}

/* A verdict's tone colors whatever is drawn for it. */
.success { --mark: var(--success-mark); --ink: var(--success); --wash: var(--success-soft) }
.warning { --mark: var(--warning-mark); --ink: var(--warning); --wash: var(--warning-soft) }
.danger { --mark: var(--destructive); --ink: var(--destructive); --wash: var(--destructive-soft) }
.quiet { --mark: var(--input); --ink: var(--muted-foreground); --wash: var(--secondary) }

.bubble {
  display: inline-grid; place-content: center; flex: none;
  width: 1.75rem; height: 1.75rem; min-height: 0; padding: 0;
  border: 1.5px solid var(--mark); border-radius: 50%;
  font-size: 0.8rem; font-weight: 600;
}

.strip { display: grid; grid-template-columns: repeat(auto-fill, minmax(1.75rem, 1fr)); gap: 0.3rem 0.15rem }
.strip .bubble { background: var(--wash); color: var(--ink) }
.strip .success { border-color: var(--border); background: none; color: var(--muted-foreground) }
.strip .dropped { border-style: dashed; text-decoration: line-through }
.strip .bubble[aria-pressed="true"] { border-color: var(--ink); background: var(--ink); color: var(--card) }

.chart { display: block; width: 100%; max-width: 44rem; height: auto; margin-inline: auto; overflow: visible; font-size: 12px }
.chart .rule { stroke: var(--foreground); opacity: 0.08 }
.chart .rule.zero { opacity: 0.4 }
.chart .tick { fill: var(--muted-foreground) }
.chart .tick.x { text-anchor: middle }
.chart .tick.y { text-anchor: end; dominant-baseline: central }
.chart .axis { fill: var(--foreground); font-weight: 600; text-anchor: middle }

.card-top { display: flex; gap: 0.25rem; align-items: start }
.card-top > :first-child { flex: 1; min-width: 0 }
.eyebrow { color: var(--muted-foreground); font-size: 0.75rem; font-weight: 700; letter-spacing: 0.06em; text-transform: uppercase }

.figures { display: flex; flex-wrap: wrap; gap: 0.5rem 1rem; margin: 0; padding-top: 0.75rem; border-top: 1px solid var(--border) }
.figures > div { flex: 1 }
.figures dt { color: var(--muted-foreground); font-size: 0.8rem; font-weight: 400; white-space: nowrap }
.figures dd { margin: 0; font-size: 1.35rem; font-weight: 600; font-variant-numeric: tabular-nums; line-height: 1.2 }

/* An answer has the same color everywhere. None is red or green, which are kept for verdicts. */
.answer-a { --mark: light-dark(#2563c9, #7fb0ff) }
.answer-b { --mark: light-dark(#a85f00, #f0b04f) }
.answer-c { --mark: light-dark(#047b86, #4fcfd8) }
.answer-d { --mark: light-dark(#a2379f, #e897e4) }
.answer-blank { --mark: var(--muted-foreground) }
.answer-blank .bubble { border-style: dotted }
.bubble.filled { background: var(--mark); color: var(--card) }
