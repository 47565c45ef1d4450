import ./calibration { ClockSkew, Turn }
import ./packing { Format }
import ../tests/helpers { Count }

fn with_skews(skews: [ClockSkew]) -> Calibration {
  order = List.filled_by(skews.size, converter => Turn { converter, skew: skews[converter] })
  Calibration { format: Format { bits: 12 }, order }
}

test "a sample that's on time needs nothing from its neighbors" (other: ClockSkew) {
  expect weights_for(with_skews([0, other]), 0) == [F32(0.0); taps]
}

test "the weights give any polynomial of up to the eighth degree at its even tick" (
  skews: [ClockSkew; 8],
  count: Count,
) {
  for slot in 0..count {
    weights = weights_for(with_skews(skews[..count]), slot)
    for degree in 1..=8 {
      values = List.filled_by(taps, tap => {
        ((F64(tap - 4) + F64(skews[(slot + tap + 4 * count - 4) % count])) / 4.25).powi(degree)
      })

      var level = values[4]
      for tap, weight in weights { level += F64(weight) * (values[tap] - values[4]) }

      expect level.abs() < 4e-8
    }
  }
}
