import random
import ./calibration { ClockSkew, Turn }
import ./packing { Format }
import ./sample { Correction }
import ../tests/helpers { Count }

type Level = i32 where -max_level <= it <= max_level

// A skew that's zero is made the smallest one, so that there's always something to take out.
fn with_skews(skews: [ClockSkew]) -> Calibration {
  var order = List.filled_by(skews.size, converter => Turn { converter, skew: skews[converter] })
  if order[0].skew == 0 { order[0].skew = 0.000001 }
  Calibration { format: Format { bits: 16 }, order }
}

// Returns each sample in the place that it went in at.
fn retimed_in_place(calibration: Calibration, samples: [Sample]) -> List<Sample> {
  lag = calibration.look_ahead() * calibration.order.size
  var retimer = Retimer(calibration), stream = samples + List.filled(lag, hole)
  retimer.retime(edit stream)
  expect stream[..lag].all(sample => sample == hole)
  stream[lag..]
}

// Neville's algorithm, which shares nothing with the weights.
fn polynomial_at_zero(times: [F64], take values: List<F64>) -> F64 {
  for width in 1..values.size {
    for at in 0..values.size - width {
      (early, late) = (times[at], times[at + width])
      values[at] = (late * values[at] - early * values[at + 1]) / (late - early)
    }
  }

  values[0]
}

fn expect_the_polynomial(calibration: Calibration, levels: [Level]) {
  order = calibration.order
  stream = retimed_in_place(calibration, levels.map(level => good_sample(level)))
  for at in 4..levels.size - 4 {
    times = List.filled_by(9, tap => F64(tap - 4) + F64(order[(at + tap - 4) % order.size].skew))
    exact = polynomial_at_zero(times, levels[at - 4..at + 5].map(level => F64(level)))
    if stream[at].mark() is :good {
      expect stream[at].level() is some(level) and (F64(level) - exact).abs() < 0.8
    } else {
      expect stream[at].mark() == :untimed and stream[at].level() == levels[at]
      expect exact.abs() > F64(max_level)
    }
  }
}

test "on the wildest signal, a good level is within a sixteenth of a code" (
  skews: [ClockSkew; 8],
  count: Count,
  seed: Int,
) {
  var rng = random.new(seed)
  levels: List<Level> = List.filled_by(80 * count, _ => i32(rng.between(-max_level, max_level)))
  expect_the_polynomial(with_skews(skews[..count]), levels)
}

test "a good level is within a sixteenth of a code, with the largest skews and steps" (
  are_late: [Bool; 8],
  count: Count,
  seed: Int,
) {
  var rng = random.new(seed)
  skews: List<ClockSkew> =
    are_late[..count].map(is_late => if is_late { 0.249999 } else { -0.249999 })
  levels: List<Level> =
    List.filled_by(80 * count, _ => { i32((max_level - rng.below(1000)) * (2 * rng.below(2) - 1)) })

  expect_the_polynomial(with_skews(skews), levels)
}

test "a steady level is exact" (skews: [ClockSkew; 8], count: Count, level: Level) {
  stream = retimed_in_place(with_skews(skews[..count]), List.filled(9 * count, good_sample(level)))
  expect stream[4..stream.size - 4].all(sample => sample == good_sample(level))
}

test "a hole or a clipped sample is kept, and makes just its eight neighbors untimed" {
  // These converters' weights are all zero, but for the first one's.
  calibration = with_skews(List.filled(each(1..=8), 0))
  var samples = List.filled(300 * calibration.order.size, good_sample(80))
  spoiled = each(20, 251, 256)
  samples[spoiled] = each(hole, Correction {}.apply(32_767, true))
  for at, sample in retimed_in_place(calibration, samples) {
    if at == spoiled {
      expect sample == samples[at]
    } else {
      is_near = (at - spoiled).abs() <= 4 or at < 4 or at >= samples.size - 4
      expect sample.level() == 80 and sample.mark() == if is_near { :untimed } else { :good }
    }
  }
}

test "a level of 65,535 codes is good, and one beyond that is untimed" {
  // The weight of the next sample is about -0.09, so its dip of 11 levels moves this one out by
  // one.
  (sign, excess) = (each(-1, 1), each(0, 1))
  own = 65_535 * 16 - 1 + excess
  samples = List.filled_by(9, at => good_sample(i32(sign * if at == 5 { own - 11 } else { own })))
  middle = retimed_in_place(with_skews([0.125]), samples)[4]
  expect middle.level() == i32(sign * 65_535 * 16)
  expect middle.mark() == if excess == 0 { :good } else { :untimed }
}
