// Finds room for the labels of a chart's points.
import ./frame { Point }

pub data Area { center: Point, width: F64, height: F64 }

const label_height = 13.0
const dot_size = 12.0

// These are the ways that a label may lie from its point, with the most readable first.
const directions: List<(F64, F64)> = [
  (1.0, 0.0), (0.0, -1.0), (-1.0, 0.0), (0.0, 1.0), (0.9, -0.9), (-0.9, -0.9), (0.9, 0.9),
  (-0.9, 0.9),
]

fn shared_length(one: F64, one_size: F64, other: F64, other_size: F64) -> F64 {
  reach = (one_size + other_size) / 2.0 - (one - other).abs()
  reach.clamp(0.0, min(one_size, other_size))
}

fn overlap(one: Area, other: Area) -> F64 {
  shared_length(one.center.x, one.width, other.center.x, other.width)
    * shared_length(one.center.y, one.height, other.center.y, other.height)
}

pub fn around(center: Point) -> Area { Area { center, width: dot_size, height: dot_size } }

pub fn covered(area: Area, others: [Area]) -> F64 { others.sum(other => overlap(area, other)) }

fn beside(point: Point, width: F64, direction: (F64, F64)) -> Area {
  x = point.x + direction.0 * (width + dot_size + 2.0) / 2.0
  y = point.y + direction.1 * (label_height + dot_size + 2.0) / 2.0
  Area { center: Point { x, y }, width, height: label_height }
}

// Given each point and its label's width, moves the labels one by one to where they cover the
// least. Later rounds let an early label give way to one that had nowhere else to go.
pub fn place(wanted: [(Point, F64)], bounds: Area) -> List<Area> {
  dots = wanted.map(((center, _)) => around(center))
  var placed = dots
  for _ in 0..3 {
    for at, (point, width) in wanted {
      best = directions.map(direction => beside(point, width, direction)).min_by(area => {
        on_labels = covered(area, placed[..at]) + covered(area, placed[at + 1..])
        (on_labels + covered(area, dots) - overlap(area, bounds)).round()
      })

      placed[at] = best else panic("there are always eight directions")
    }
  }

  placed
}

// Moves labels up where that's needed to keep them a line apart, and keeps their order.
pub fn spread(levels: [F64]) -> List<F64> {
  var moved = List.filled(levels.size, 0.0)
  var floor = levels.max() else 0.0
  for at in List.filled_by(levels.size, at => at).sorted_by(at => -levels[at]) {
    moved[at] = min(levels[at], floor)
    floor = moved[at] - label_height
  }

  moved
}

expect spread([99.0, 20.0, 100.0, 100.0]) == [74.0, 20.0, 100.0, 87.0]

test "points in one spot at the edge get labels that are apart, and inside the chart" {
  bounds = Area { center: Point { x: 50.0, y: 50.0 }, width: 100.0, height: 100.0 }
  spot = Point { x: 88.0, y: 50.0 }
  found = place([(spot, 16.0), (spot, 16.0)], bounds)
  expect overlap(found[0], found[1]) == 0.0
  expect found.all(area => area.center.x + 8.0 <= 100.0)
}
