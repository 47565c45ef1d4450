// The few statistics that calibration needs.

pub simd fn mean(codes: [i16]) -> F64 {
  require not codes.is_empty()

  F64(codes.sum(code => Int(code))) / F64(codes.size)
}

pub inline fn average<T>(items: [T], value: fn(T) -> F64) -> F64 {
  items.sum(value) / F64(items.size)
}

pub fn median(values: [F64]) -> F64 {
  require not values.is_empty()

  sorted = values.sorted()
  (sorted[(sorted.size - 1) / 2] + sorted[sorted.size / 2]) / 2.0
}

pub simd fn median_code(codes: [i16]) -> F64 {
  require not codes.is_empty()

  median_by(codes.size, index => i32(codes[index]))
}

// The median distance from one code to the next.
pub simd fn median_step(codes: [i16]) -> F64 {
  require codes.size >= 2

  median_by(codes.size - 1, index => i32((i32(codes[index + 1]) - i32(codes[index])).abs()))
}

// Halves the range that the median may be in until one number is left, which needs no sorted copy.
inline fn median_by(count: Size, value: fn(Size) -> i32) -> F64 {
  var low = value(0), high = low
  for index in 0..count {
    low = min(low, value(index))
    high = max(high, value(index))
  }

  var up_to_high = count
  while low < high {
    middle = low + (high - low) / 2
    var up_to_middle = 0
    for index in 0..count { up_to_middle += Int(value(index) <= middle) }
    if 2 * up_to_middle >= count {
      (high, up_to_high) = (middle, up_to_middle)
    } else {
      low = middle + 1
    }
  }

  if 2 * up_to_high > count { return F64(high) }

  // Exactly half are higher, so the median is midway to the lowest of those.
  var next = i32.max_value()
  for index in 0..count {
    if value(index) > high { next = min(next, value(index)) }
  }

  (F64(high) + F64(next)) / 2.0
}

pub fn variance(codes: [i16]) -> F64 {
  require codes.size >= 2

  center = mean(codes)
  codes.sum(code => (F64(code) - center).powi(2)) / F64(codes.size - 1)
}

// The variance of the noise that's new in each code. Slow drift and hum hardly add to it.
pub simd fn fresh_variance(codes: [i16]) -> F64 {
  require codes.size >= 2

  var squares = 0.0
  for index in 1..codes.size {
    squares += (F64(codes[index]) - F64(codes[index - 1])).powi(2)
  }

  squares / F64(codes.size - 1) / 2.0
}

// How much the means of consecutive runs of `run_size` codes vary. A shorter last run is left out.
pub fn variance_of_means(codes: [i16], run_size: Size) -> F64 {
  require 1 <= run_size <= codes.size / 2

  runs = codes.size / run_size
  whole = codes.first_items(runs * run_size)
  center = mean(whole)
  var squares = 0.0
  for run in 0..runs {
    squares += (mean(whole[run * run_size..][..run_size]) - center).powi(2)
  }

  squares / F64(runs - 1)
}

// The least-squares line through values, against their indexes.
pub type Line {
  count: F64,
  mean: F64,
  pub readonly slope: F64,
  // Of the values around the line.
  pub readonly variance: F64,
}

pub fn Line.fit(values: [i16]) -> Line {
  require values.size >= 3

  count = F64(values.size)
  center = mean(values)
  var moment = 0.0, squares = 0.0
  for index, value in values {
    moment += (F64(index) - middle_index(count)) * (F64(value) - center)
  }

  slope = moment / index_spread(count)
  for index, value in values {
    squares += (F64(value) - center - slope * (F64(index) - middle_index(count))).powi(2)
  }

  Line { count, mean: center, slope, variance: squares / (count - 2.0) }
}

// The index at which the line has this value.
pub fn Line.crossing(self, value: F64) -> F64 { middle_index(@count) + (value - @mean) / @slope }

// The variance of the line's height at an index, as a share of one value's variance.
pub fn Line.leverage(self, index: F64) -> F64 {
  1.0 / @count + (index - middle_index(@count)).powi(2) / index_spread(@count)
}

fn middle_index(count: F64) -> F64 { (count - 1.0) / 2.0 }

// The sum of the indexes' squared distances from their middle.
fn index_spread(count: F64) -> F64 { count * (count * count - 1.0) / 12.0 }
