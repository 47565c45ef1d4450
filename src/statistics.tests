expect mean([1.0, 2.0, 6.0]) == 3.0
expect median([9.0, 1.0, 2.0]) == 2.0
expect median([9.0, 1.0, 2.0, 3.0]) == 2.5
expect variance([1.0, 2.0, 6.0]) == 7.0

test "a line through scattered values" {
  // These are 10 + 2 * index, off by 1, -1, -1 and 1.
  line = Line.fit([11.0, 11.0, 13.0, 17.0])
  expect line.slope == 2.0 and line.variance == 2.0
  expect line.crossing(15.0) == 2.5
  expect line.leverage(1.5) == 0.25
  expect line.leverage(0.0).is_near(0.7, 1e-12)
}
