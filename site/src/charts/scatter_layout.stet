import ../rules/analysis { Analysis }
import ../rules/verdict { Verdict, sound_separation, verdict_on }
import ../views/words { decimal, percent, verdict_name }
import ./frame { Point, Scale }
import ./labels { Area }

pub const height = 440.0

const room_for_a_number = 11.0
const most_verdicts = 8

pub data Dot {
  key question: Size,
  number: Int,
  verdict: Verdict,
  point: Point,
  caption: Text,
  label: Area,
  tip: Text,
}

// What a zone of the chart means.
pub data Caption { key tone: Literal, text: Text, center: Point }

// `tenths` are the separations that get a grid line.
pub data Layout { x: Scale, y: Scale, tenths: List<Int>, dots: List<Dot> }

// A question whose separation can't be measured gets no dot.
pub fn lay_out(analyses: [Analysis], width: F64) -> Layout {
  measured = analyses.filter(analysis => analysis.separation is not none)
  separations = measured.filter_map(analysis => analysis.separation)
  lowest = (10.0 * (separations.min() else 0.0) - 0.3).floor().to_int_clamped(-10, -1)
  highest = (10.0 * (separations.max() else 0.0) + 0.3).ceil().to_int_clamped(5, 10)
  x = Scale { low: 0.0, high: 1.0, start: 56.0, end: width - 18.0 }
  y = Scale { low: F64(lowest) / 10.0, high: F64(highest) / 10.0, start: height - 46.0, end: 10.0 }

  captions = captions_for(measured, width)
  wanted = List.filled_by(
    measured.size,
    at => (
      Point { x: x.at(measured[at].share_right().fraction()), y: y.at(separations[at]) },
      label_width(captions[at]),
    ),
  )
  placed = labels.place(wanted, bounds(x, y))

  Layout {
    x,
    y,
    tenths: List.filled_by(highest - lowest + 1, step => lowest + step),
    dots: List.filled_by(
      measured.size,
      at => dot(measured[at], wanted[at].0, captions[at], placed[at]),
    ),
  }
}

fn label_width(label: Str) -> F64 { 4.0 + 6.5 * F64(label.char_count()) }

fn bounds(x: Scale, y: Scale) -> Area {
  Area {
    center: Point { x: x.middle(), y: y.middle() },
    width: x.end - x.start,
    height: y.start - y.end,
  }
}

// Returns the open question's dot, which has its number however full the chart is.
pub fn Layout.open_dot(self, question: Size) -> Dot? {
  found = try @dots.first_where(each => each.question == question)
  if not found.caption.is_empty() { return found }

  // The halo is wider than the dot, and the number has to clear it.
  caption = "{found.number}"
  placed = labels.place([(found.point, label_width(caption) + 12.0)], bounds(@x, @y))
  Dot { ..found, caption, label: placed[0] }
}

fn Dot.areas(self) -> List<Area> {
  if @caption.is_empty() { [labels.around(@point)] } else { [labels.around(@point), @label] }
}

// Puts each zone's caption where it's clear of the open dot, and covers the fewest others.
pub fn Layout.zone_captions(self, opened: Dot?) -> List<Caption> {
  (sound, zero) = (@y.at(sound_separation), @y.at(0.0))
  (kept_clear, taken) = (opened?.areas() else [], @dots.flat_map(Dot.areas))
  zones: List<(Literal, Text, F64, F64)> = [
    ("success", "Separates strong from weak", @y.end, sound),
    ("quiet", "Measures little", sound, zero),
    ("danger", "Rewards the weak", zero, @y.start),
  ]
  zones.map(((tone, text, top, bottom)) => {
    best = places_in_zone(@x, top, bottom, 6.2 * F64(text.char_count())).min_by(
      area => (labels.covered(area, kept_clear) > 0.0, labels.covered(area, taken).round())
    ) else panic("a zone always has six places")
    Caption { tone, text, center: best.center }
  })
}

// Returns places along the bottom of a zone and then along its top, each from right to left.
fn places_in_zone(x: Scale, top: F64, bottom: F64, width: F64) -> List<Area> {
  inset = 8.0 + width / 2.0
  [bottom - 12.0, min(top + 12.0, bottom - 12.0)].flat_map(
    level => [x.end - inset, x.middle(), x.start + inset].map(across => Area {
      center: Point { x: across, y: level },
      width,
      height: 16.0,
    })
  )
}

// Labels as much as there's room for. As the chart fills, unflagged questions lose their labels,
// and verdicts are no longer spelled out. A wrong key always keeps its number.
fn captions_for(analyses: [Analysis], width: F64) -> List<Text> {
  numbers_fit = F64(analyses.size) * room_for_a_number <= width
  verdicts_fit = analyses.count(analysis => is_notable(verdict_on(analysis))) <= most_verdicts
  analyses.map(analysis => {
    found = verdict_on(analysis)
    number = analysis.number
    if is_notable(found) and verdicts_fit { return "{number} {verdict_name(found)}" }
    if numbers_fit or found is :wrong_key(_) { "{number}" } else { "" }
  })
}

fn is_notable(found: Verdict) -> Bool { found.is_misfire() or found == :dropped }

fn dot(analysis: Analysis, point: Point, caption: Str, label: Area) -> Dot {
  Dot {
    question: analysis.question,
    number: analysis.number,
    verdict: verdict_on(analysis),
    point,
    caption,
    label,
    tip: "Q{analysis.number}: {percent(analysis.share_right())} right, separation {decimal(analysis.separation)}",
  }
}
