// Where things go in a chart, in the units of its viewBox.

// Maps the values from `low` to `high` onto the positions from `start` to `end`.
pub data Scale { low: F64, high: F64, start: F64, end: F64 }

pub fn Scale.at(self, value: F64) -> F64 {
  @start + (value - @low) / (@high - @low) * (@end - @start)
}

pub fn Scale.middle(self) -> F64 { (@start + @end) / 2.0 }

pub data Point { x: F64, y: F64 }

expect Scale { low: -1.0, high: 1.0, start: 100.0, end: 0.0 }.at(0.5) == 25.0
