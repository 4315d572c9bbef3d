// A thread for each student, from the rank that they had to the one that they get.
import ../rules/exam { Student }
import ../rules/moves { Move }
import ./frame { Scale }

const height = 190.0
const top = 24.0
const bottom = height - 24.0

fn thread(move: Move, x: Scale) -> Text {
  (from, to, middle) = (x.at(F64(move.old_rank)), x.at(F64(move.rank)), height / 2.0)
  "M {from} {top} C {from} {middle} {to} {middle} {to} {bottom}"
}

fn tone(move: Move) -> Literal {
  if move.places > 0 { "success" } else if move.places < 0 { "danger" } else { "quiet" }
}

// Returns the biggest rise and the biggest fall, where there are any.
fn extremes(moves: [Move]) -> List<Move> {
  var found = List<Move>()
  if moves.max_by(move => move.places) is some(most) and most.places > 0 { found.push(most) }
  if moves.min_by(move => move.places) is some(least) and least.places < 0 { found.push(least) }
  found
}

pub view RankFlow(moves: [Move], students: [Student], width: F64) {
  live x = Scale { low: 1.0, high: F64(max(moves.size, 2)), start: 52.0, end: width - 6.0 }
  live named = extremes(moves)

  // The more threads there are, the fainter each is, so that a crowd doesn't become a blot.
  live strength = (7.0 / F64(moves.size).sqrt()).clamp(0.08, 0.8)

  <svg
    class="chart rank-flow"
    viewBox="0 0 {width} {height}"
    role="img"
    aria-label="Each student's rank, before and after"
  >
    <Rail x={@x} name="Before" level={top} label_level={top - 10.0}/>
    <Rail x={@x} name="After" level={bottom} label_level={bottom + 18.0}/>
    <g class="threads" stroke-opacity={@strength}>
      for move in moves { <path class={tone(move)} d={thread(move, @x)}/> }
    </g>
    for move in @named {
      <g class="named {tone(move)}">
        <path class="outline" d={thread(move, @x)}/>
        <path d={thread(move, @x)}/>
        <circle cx={@x.at(F64(move.rank))} cy={bottom} r="4.5"/>
      </g>
    }
  </svg>
  <p class="extremes note">
    for move in @named {
      <span>
        <b class={tone(move)}>
          if move.places > 0 { "Biggest rise" } else { "Biggest fall" }
        </b>
        " {students[move.student].name}, {move.old_rank} → {move.rank}"
      </span>
    }
  </p>
}

view Rail(x: Scale, name: Str, level: F64, label_level: F64) {
  <line class="rule zero" x1={x.start} x2={x.end} y1={level} y2={level}/>
  <text class="tick y" x={x.start - 10.0} y={level}>{name}</text>
  <text class="tick" x={x.start} y={label_level}>"Rank 1"</text>
  <text class="tick" text-anchor="end" x={x.end} y={label_level}>{x.high.to_fixed(0)}</text>
}
