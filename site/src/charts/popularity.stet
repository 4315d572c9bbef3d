// A line for each answer, showing how its popularity changes from weak students to strong ones.
import ../rules/analysis { Curve, Share }
import ../rules/marking { Answer, Ruling }
import ../rules/ranking { fifth_count }
import ../views/words { answer_name, hue, percent }
import ./frame { Point, Scale }
import ./labels
import ./viewport

const height = 250.0
const y = Scale { low: 0.0, high: 1.0, start: height - 44.0, end: 8.0 }
const fifth_names: List<Text> = ["Weakest", "Weak", "Middle", "Strong", "Strongest"]

// An empty fifth has no point, rather than one at 0%.
fn points(curve: Curve, x: Scale) -> List<(Int, Point)> {
  var found = List<(Int, Point)>()
  for fifth, share in curve.shares {
    if share.whole > 0 {
      found.push((fifth, Point { x: x.at(F64(fifth)), y: y.at(share.fraction()) }))
    }
  }

  found
}

fn end_of(curve: Curve, x: Scale) -> Point {
  (points(curve, x).last() else panic("an exam has at least one student")).1
}

fn counts(share: Share) -> Text { "{share.part} of {share.whole} ({percent(share)})" }

// A whole line is one stop for the keyboard, so its tip has every point's counts.
fn summary(curve: Curve) -> Text {
  var parts = List<Text>()
  for fifth, share in curve.shares {
    if share.whole > 0 { parts.push("{fifth_names[fifth]} {counts(share)}") }
  }

  "{answer_name(curve.answer)} · {parts.join(", ")}"
}

pub view PopularityChart(curves: [Curve], ruling: Ruling, picked: Answer?, on.pick: Answer) {
  live width = viewport.fit(380.0)
  live x = Scale { low: 0.0, high: F64(fifth_count - 1), start: 46.0, end: @width - 48.0 }
  live label_levels = labels.spread(curves.map(curve => end_of(curve, @x).y))

  <svg
    class="chart popularity"
    viewBox="0 0 {@width} {height}"
    role="group"
    aria-label="Each answer's popularity by ability"
  >
    <Axes x={@x}/>
    for at, curve in curves {
      is_key = ruling.outcome(curve.answer) == :right
      <g
        role="group"
        tabindex="0"
        aria-label="Line for {answer_name(curve.answer)}"
        data-tip={summary(curve)}
      >
        <g
          class="curve {hue(curve.answer)}"
          class.key={is_key}
          class.faded={picked is not none and picked != curve.answer}
          role="presentation"
          on.click={if not is_key { on.pick(curve.answer) }}
        >
          <Line curve={curve} x={@x}/>
          <text x={end_of(curve, @x).x + 9.0} y={@label_levels[at]}>
            {answer_name(curve.answer)}
            if is_key { " ✓" }
          </text>
        </g>
      </g>
    }
  </svg>
}

view Axes(x: Scale) {
  for quarter in 0..=4 {
    level = y.at(F64(quarter) / 4.0)
    <line class="rule" class.zero={quarter == 0} x1={x.start} x2={x.end} y1={level} y2={level}/>
    <text class="tick y" x={x.start - 10.0} y={level}>"{25 * quarter}%"</text>
  }
  for fifth in 0..fifth_count by 2 {
    <text class="tick x" x={x.at(F64(fifth))} y={y.start + 19.0}>{fifth_names[fifth]}</text>
  }
  <text class="axis" x={x.middle()} y={height - 4.0}>
    "Students in fifths, by their other marks"
  </text>
}

view Line(curve: Curve, x: Scale) {
  found = points(curve, x)

  for at in 1..found.size {
    (from, to) = (found[at - 1].1, found[at].1)
    <line x1={from.x} y1={from.y} x2={to.x} y2={to.y}/>
  }
  for (fifth, point) in found key fifth {
    tip = "{answer_name(curve.answer)} · {fifth_names[fifth]} fifth: {counts(curve.shares[fifth])}"
    <circle cx={point.x} cy={point.y} r="4" role="img" aria-label={tip} data-tip={tip}/>
  }
}
