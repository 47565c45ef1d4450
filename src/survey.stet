// Compares the converters' measurements of a ramp, to find their timings and their corrections.

import ./calibration { ConverterCount, max_converters }
import ./order { Time, Window, tick }
import ./packing { Buffer, Format }
import ./ramp { Levels, Ramp, Rests, measure, shared_levels }
import ./recording { check_recordings, is_complete, is_due, recorded_codes }
import ./refusal { Refusal }
import ./sample { Correction, Gain, Offset, unity }
import ./statistics { median }
import ./tolerances { Skew, Tolerances }

// How many times larger than at the rests a correction's error may be at an end of the range.
const max_error_growth = 4.0

// What the recordings show of each converter, by its number.
pub data Survey { ramps: List<Ramp>, windows: List<Window>, corrections: List<Correction> }

pub fn survey(format: Format, count: Int, buffers: [Buffer], tolerances: Tolerances) -> Survey
    fails Refusal {
  claim if fails error { is_due(error, format, count, buffers) }
  claim if succeeds {
    is_complete(format, count, buffers)
      and result.ramps.size == count
      and result.windows.size == count
      and result.corrections.size == count
  }

  // Each converter's window comes from its own recording.
  claim if succeeds {
    every c in 0..count {
      measure(format, c, recorded_codes(format, buffers, c), tolerances.nonlinearity) returns ramp
        and window(ramp, count, tolerances.skew) == result.windows[c]
    }
  }

  if not (1 <= count <= max_converters) { fail :converter_count }
  check_recordings(format, count, buffers)

  ramps = measure_each(format, count, buffers, tolerances.nonlinearity)
  compare(format, ramps, levels_of_each(format, buffers, ramps), tolerances.skew)
}

// To save memory, only one converter's codes are unpacked at a time.
pub fn measure_each(
  format: Format,
  count: ConverterCount,
  buffers: [Buffer],
  nonlinearity: F64,
) -> List<Ramp> fails Refusal {
  proved require is_complete(format, count, buffers)

  claim if succeeds {
    result.size == count and every c in 0..count {
      measure(format, c, recorded_codes(format, buffers, c), nonlinearity) returns ramp
        and identical(ramp, result[c])
    }
  }

  // The refusal is that of the first converter that has one.
  claim if fails error {
    any c in 0..count {
      measure(format, c, recorded_codes(format, buffers, c), nonlinearity) fails error
        and every lower in 0..c {
          measure(format, lower, recorded_codes(format, buffers, lower), nonlinearity) succeeds
        }
    }
  }

  var ramps = List<Ramp>()
  for converter in 0..count {
    invariant ramps.size == converter and every c in 0..converter {
      measure(format, c, recorded_codes(format, buffers, c), nonlinearity) returns ramp
        and identical(ramp, ramps[c])
    }

    ramps.push(measure(format, converter, recorded_codes(format, buffers, converter), nonlinearity))
  }

  ramps
}

// The codes are unpacked again, now that it's known how much of the rests they all recorded.
pub fn levels_of_each(format: Format, buffers: [Buffer], ramps: [Ramp]) -> List<Levels> {
  proved require is_complete(format, ramps.size, buffers)
  proved require every c, ramp in ramps { ramp.rests.fit_in(recorded_codes(format, buffers, c)) }

  claim result.size == ramps.size and every c, ramp in ramps {
    codes = recorded_codes(format, buffers, c)
    identical(result[c], shared_levels(codes, ramp.rests, shortest_rests(ramps)))
  }

  shared = shortest_rests(ramps)
  List.filled_by(ramps.size, converter => {
    shared_levels(recorded_codes(format, buffers, converter), ramps[converter].rests, shared)
  })
}

fn shortest_rests(ramps: [Ramp]) -> Rests {
  require not ramps.is_empty()

  Rests {
    before: ramps.map(ramp => ramp.rests.before).min() else never,
    after: ramps.map(ramp => ramp.rests.after).min() else never,
  }
}

fn compare(format: Format, ramps: [Ramp], levels: [Levels], skew: Skew) -> Survey fails Refusal {
  require 1 <= ramps.size <= max_converters, levels.size == ramps.size

  claim if fails error {
    error is :mismatched(_) | :no_ramp(_) | :too_small | :different_ramps(_, _)
  }

  claim if succeeds {
    result.ramps.size == ramps.size
      and result.windows.size == ramps.size
      and result.corrections.size == ramps.size
      and every c in 0..ramps.size { window(ramps[c], ramps.size, skew) == result.windows[c] }
  }

  count = ramps.size

  // Nothing says what the ramp's true levels are, so the converters are matched to the median one.
  // A mean would let one bad converter change the scale of the whole stream.
  midpoint = median(levels.map(own => own.midpoint))
  swing = median(levels.map(own => own.swing))
  corrections = List.filled_by(count, converter => {
    correction(levels[converter], midpoint, swing) else fail Refusal.mismatched(converter)
  })

  windows = List.filled_by(count, converter => {
    window(ramps[converter], count, skew) else fail Refusal.no_ramp(converter)
  })

  if count > 1 and error_growth(format, midpoint, swing) > max_error_growth { fail :too_small }

  for b in 0..count {
    for a in 0..b {
      if not ramps[a].is_as_long_as(ramps[b]) { fail :different_ramps(a, b) }
    }
  }

  Survey { ramps, windows, corrections }
}

// A correction is a line through the two rests, so beyond them their errors grow with the distance.
fn error_growth(format: Format, midpoint: F64, swing: F64) -> F64 {
  farthest = -F64(format.min_code()) + midpoint.abs()
  farthest / (swing.abs() / 2.0)
}

// The correction that gives a ramp this midpoint and swing, or none if it's out of range.
fn correction(ramp: Levels, midpoint: F64, swing: F64) -> Correction? {
  spec is_in_range = ramp.midpoint.abs() <= 32_768.0
    and midpoint.abs() <= 32_768.0
    and 1.0 <= ramp.swing.abs() <= 65_536.0
    and swing.abs() <= 65_536.0

  // Once it's corrected, the ramp has the midpoint and the swing, as nearly as fixed point allows.
  claim if is_in_range and result is some(found) {
    (ramp.midpoint * F64(found.gain) + F64(found.offset) - midpoint * F64(unity)).abs() <= 0.501
      and (F64(found.gain) - swing / ramp.swing * F64(unity)).abs() <= 0.501
  }

  gain = try Gain.of(try (swing / ramp.swing * F64(unity)).round().to_int())
  offset = try Offset.of(try (midpoint * F64(unity) - ramp.midpoint * F64(gain)).round().to_int())
  Correction { gain, offset }
}

// When the ramp may have passed its midpoint, or none if it's too flat to say at all.
fn window(ramp: Ramp, count: ConverterCount, skew: Skew) -> Window? {
  time = ramp.time * F64(count * tick)
  doubt = ramp.doubt * F64(count * tick) + skew * F64(tick)
  Window {
    earliest: try Time.of(try (time - doubt).floor().to_int()),
    latest: try Time.of(try (time + doubt).ceil().to_int()),
  }
}
