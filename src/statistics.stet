// The few statistics that calibration needs.

pub fn mean(values: [F64]) -> F64 {
  require not values.is_empty()

  values.sum() / F64(values.size)
}

pub fn median(values: [F64]) -> F64 {
  require not values.is_empty()

  sorted = values.sorted()
  (sorted[(sorted.size - 1) / 2] + sorted[sorted.size / 2]) / 2.0
}

pub fn variance(values: [F64]) -> F64 {
  require values.size >= 2

  center = mean(values)
  values.sum(value => (value - center).powi(2)) / F64(values.size - 1)
}

// The least-squares line through values, against their indexes.
pub type Line {
  count: F64,
  mean: F64,
  pub readonly slope: F64,
  // Of the values around the line.
  pub readonly variance: F64,
}

pub fn Line.fit(values: [F64]) -> Line {
  require values.size >= 3

  count = F64(values.size)
  center = mean(values)
  var moment = 0.0, squares = 0.0
  for index, value in values {
    moment += (F64(index) - middle_index(count)) * (value - center)
  }

  slope = moment / index_spread(count)
  for index, value in values {
    squares += (value - center - slope * (F64(index) - middle_index(count))).powi(2)
  }

  Line { count, mean: center, slope, variance: squares / (count - 2.0) }
}

// The index at which the line has this value.
pub fn Line.crossing(self, value: F64) -> F64 { middle_index(@count) + (value - @mean) / @slope }

// The variance of the line's height at an index, as a share of one value's variance.
pub fn Line.leverage(self, index: F64) -> F64 {
  1.0 / @count + (index - middle_index(@count)).powi(2) / index_spread(@count)
}

fn middle_index(count: F64) -> F64 { (count - 1.0) / 2.0 }

// The sum of the indexes' squared distances from their middle.
fn index_spread(count: F64) -> F64 { count * (count * count - 1.0) / 12.0 }
