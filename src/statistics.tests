expect mean([1, 2, 6]) == 3.0
expect median([9.0, 1.0, 2.0]) == 2.0
expect median([9.0, 1.0, 2.0, 3.0]) == 2.5
expect variance([1, 2, 6]) == 7.0
expect fresh_variance([1, 2, 6]) == 4.25
expect variance_of_means([0, 2, 1, 3, 8, 4, 99], 2) == 7.0
expect median_code([32_767, -32_768]) == -0.5
expect median_step([32_767, -32_768]) == 65_535.0

test "the medians of codes are those that sorting gives" (wide_codes: List<i16>, shift: u8) {
  // Narrow codes have many ties.
  codes = wide_codes.map(code => code >> (shift % 16))
  values = codes.map(code => F64(code))
  if codes.size >= 1 { expect median_code(codes) == median(values) }
  if codes.size >= 2 {
    steps = List.filled_by(values.size - 1, index => (values[index + 1] - values[index]).abs())
    expect median_step(codes) == median(steps)
  }
}

test "a line through scattered values has the least-squares slope, variance and leverage" {
  // These are 10 + 2 * index, off by 1, -1, -1 and 1.
  line = Line.fit([11, 11, 13, 17])
  expect line.slope == 2.0 and line.variance == 2.0
  expect line.crossing(15.0) == 2.5
  expect line.leverage(1.5) == 0.25
  expect line.leverage(0.0).is_near(0.7, 1e-12)
}
