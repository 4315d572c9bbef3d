import ../rules/analysis { Analysis }
import ../rules/verdict { Verdict, verdict_on }
import ../views/words { decimal, percent, verdict_name }
import ./frame { Point, Scale }
import ./labels { Area }

pub const height = 440.0

const room_for_a_number = 11.0
const most_verdicts = 8

pub data Dot {
  key question: Size,
  number: Int,
  verdict: Verdict,
  point: Point,
  caption: Text,
  label: Area,
  tip: Text,
}

// `tenths` are the separations that get a grid line.
pub data Layout { x: Scale, y: Scale, tenths: List<Int>, dots: List<Dot> }

// A question whose separation can't be measured gets no dot.
pub fn lay_out(analyses: [Analysis], width: F64) -> Layout {
  measured = analyses.filter(analysis => analysis.separation is not none)
  separations = measured.filter_map(analysis => analysis.separation)
  lowest = (10.0 * (separations.min() else 0.0) - 0.3).floor().to_int_clamped(-10, -1)
  highest = (10.0 * (separations.max() else 0.0) + 0.3).ceil().to_int_clamped(5, 10)
  x = Scale { low: 0.0, high: 1.0, start: 56.0, end: width - 18.0 }
  y = Scale { low: F64(lowest) / 10.0, high: F64(highest) / 10.0, start: height - 46.0, end: 10.0 }

  captions = captions_for(measured, width)
  wanted = List.filled_by(
    measured.size,
    at => (
      Point { x: x.at(measured[at].share_right().fraction()), y: y.at(separations[at]) },
      4.0 + 6.5 * F64(captions[at].char_count()),
    ),
  )
  bounds = Area {
    center: Point { x: x.middle(), y: y.middle() },
    width: x.end - x.start,
    height: y.start - y.end,
  }

  placed = labels.place(wanted, bounds)

  Layout {
    x,
    y,
    tenths: List.filled_by(highest - lowest + 1, step => lowest + step),
    dots: List.filled_by(
      measured.size,
      at => dot(measured[at], wanted[at].0, captions[at], placed[at]),
    ),
  }
}

// Labels as much as there's room for. As the chart fills, unflagged questions lose their labels,
// and verdicts are no longer spelled out. A wrong key always keeps its number.
fn captions_for(analyses: [Analysis], width: F64) -> List<Text> {
  numbers_fit = F64(analyses.size) * room_for_a_number <= width
  verdicts_fit = analyses.count(analysis => is_notable(verdict_on(analysis))) <= most_verdicts
  analyses.map(analysis => {
    found = verdict_on(analysis)
    number = analysis.number
    if is_notable(found) and verdicts_fit { return "{number} {verdict_name(found)}" }
    if numbers_fit or found is :wrong_key(_) { "{number}" } else { "" }
  })
}

fn is_notable(found: Verdict) -> Bool { found.is_misfire() or found == :dropped }

fn dot(analysis: Analysis, point: Point, caption: Str, label: Area) -> Dot {
  Dot {
    question: analysis.question,
    number: analysis.number,
    verdict: verdict_on(analysis),
    point,
    caption,
    label,
    tip: "Q{analysis.number}: {percent(analysis.share_right())} right, separation {decimal(analysis.separation)}",
  }
}
