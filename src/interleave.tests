test "each count of lines takes turns, with every length of tail" {
  count = each(1..=8)
  rounds = each(0..=33)
  stride = rounds + each(0, 3)

  // Each sample holds the position where it belongs.
  var lines = List.filled((count - 1) * stride + rounds, Sample(-1))
  for line in 0..count {
    for round in 0..rounds { lines[line * stride + round] = Sample(round * count + line) }
  }

  var out = List.filled(count * rounds, Sample(-2))
  interleave(lines, stride, count, edit out)
  expect out == List.filled_by(count * rounds, position => Sample(position))
}
