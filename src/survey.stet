// Compares the converters' measurements of a ramp, to find their timings and their corrections.

import ./calibration { ConverterCount, max_converters }
import ./order { Time, Window, tick }
import ./packing { Buffer, Format }
import ./ramp { Levels, Ramp, Rests, measure, shared_levels }
import ./recording { check_recordings, is_complete, is_due, recorded_codes }
import ./refusal { Refusal }
import ./sample { Correction, Gain, Offset, unity }
import ./saturation { are_equally_long }
import ./statistics { median }
import ./tolerances { Skew, Tolerances }

// How many times larger than at the rests a correction's error may be at an end of the range.
const max_error_growth = 4.0

// What the recordings show of each converter, by its number.
pub data Survey { findings: List<Finding> }

pub data Finding { ramp: Ramp, window: Window, correction: Correction }

pub fn Survey.ramps(self) -> List<Ramp> {
  claim result.size == @findings.size
  claim every c, finding in @findings { identical(result[c], finding.ramp) }

  @findings.map(finding => finding.ramp)
}

pub fn Survey.windows(self) -> List<Window> {
  claim result.size == @findings.size
  claim every c, finding in @findings { result[c] == finding.window }

  @findings.map(finding => finding.window)
}

// A converter's own ramp, and its levels on the part of the rests that they all recorded.
pub data Measurement { ramp: Ramp, levels: Levels }

pub fn survey(format: Format, count: Int, buffers: [Buffer], tolerances: Tolerances) -> Survey
    fails Refusal {
  claim if fails error { is_due(error, format, count, buffers) }
  claim if succeeds {
    is_complete(format, count, buffers) and result.findings.size == count
  }

  // Each converter's window comes from its own recording.
  claim if succeeds {
    every c in 0..count {
      measure(format, c, recorded_codes(format, buffers, c), tolerances.nonlinearity) returns ramp
        and window(ramp, count, tolerances.skew) == result.findings[c].window
    }
  }

  if not (1 <= count <= max_converters) { fail :converter_count }
  check_recordings(format, count, buffers)

  ramps = measure_each(format, count, buffers, tolerances.nonlinearity)
  compare(format, with_shared_levels(format, buffers, ramps), tolerances.skew)
}

// To save memory, only one converter's codes are unpacked at a time.
pub fn measure_each(
  format: Format,
  count: ConverterCount,
  buffers: [Buffer],
  nonlinearity: F64,
) -> List<Ramp> fails Refusal {
  proved require is_complete(format, count, buffers)

  claim if succeeds {
    result.size == count and every c in 0..count {
      measure(format, c, recorded_codes(format, buffers, c), nonlinearity) returns ramp
        and identical(ramp, result[c])
    }
  }

  // The refusal is that of the first converter that has one.
  claim if fails error {
    any c in 0..count {
      measure(format, c, recorded_codes(format, buffers, c), nonlinearity) fails error
        and every lower in 0..c {
          measure(format, lower, recorded_codes(format, buffers, lower), nonlinearity) succeeds
        }
    }
  }

  var ramps = List<Ramp>()
  for converter in 0..count {
    invariant ramps.size == converter and every c in 0..converter {
      measure(format, c, recorded_codes(format, buffers, c), nonlinearity) returns ramp
        and identical(ramp, ramps[c])
    }

    ramps.push(measure(format, converter, recorded_codes(format, buffers, converter), nonlinearity))
  }

  ramps
}

// The codes are unpacked again, now that it's known how much of the rests they all recorded.
pub fn with_shared_levels(format: Format, buffers: [Buffer], ramps: [Ramp]) -> List<Measurement> {
  proved require is_complete(format, ramps.size, buffers)
  proved require every c, ramp in ramps { ramp.rests.fit_in(recorded_codes(format, buffers, c)) }

  claim result.size == ramps.size and every c, ramp in ramps {
    levels = shared_levels(recorded_codes(format, buffers, c), ramp.rests, shortest_rests(ramps))
    identical(result[c], Measurement { ramp, levels })
  }

  shared = shortest_rests(ramps)
  List.filled_by(ramps.size, converter => {
    (ramp, codes) = (ramps[converter], recorded_codes(format, buffers, converter))
    Measurement { ramp, levels: shared_levels(codes, ramp.rests, shared) }
  })
}

fn shortest_rests(ramps: [Ramp]) -> Rests {
  require not ramps.is_empty()

  Rests {
    before: ramps.map(ramp => ramp.rests.before).min() else never,
    after: ramps.map(ramp => ramp.rests.after).min() else never,
  }
}

// `measured` goes by converter. Each kind of fault is looked for in them all before the next kind.
fn compare(format: Format, measured: [Measurement], skew: Skew) -> Survey fails Refusal {
  require 1 <= measured.size <= max_converters

  claim if fails error {
    error is :mismatched(_) | :no_ramp(_) | :too_small | :different_ramps(_, _)
  }

  claim if succeeds {
    result.findings.size == measured.size and every c, finding in result.findings {
      window(measured[c].ramp, measured.size, skew) == finding.window
    }
  }

  count = measured.size

  // Nothing says what the ramp's true levels are, so the converters are matched to the median one.
  // A mean would let one bad converter change the scale of the whole stream.
  target = Levels {
    midpoint: median(measured.map(own => own.levels.midpoint)),
    swing: median(measured.map(own => own.levels.swing)),
  }

  corrections = List.filled_by(count, converter => {
    correction(measured[converter].levels, target) else fail Refusal.mismatched(converter)
  })

  findings = List.filled_by(count, converter => {
    ramp = measured[converter].ramp
    passed = window(ramp, count, skew) else fail Refusal.no_ramp(converter)
    Finding { ramp, window: passed, correction: corrections[converter] }
  })

  if count > 1 and error_growth(format, target) > max_error_growth { fail :too_small }

  for b in 0..count {
    for a in 0..b {
      if not are_equally_long(measured[a].ramp, measured[b].ramp) { fail :different_ramps(a, b) }
    }
  }

  Survey { findings }
}

// A correction is a line through the two rests, so beyond them their errors grow with the distance.
fn error_growth(format: Format, levels: Levels) -> F64 {
  farthest = -F64(format.min_code()) + levels.midpoint.abs()
  farthest / (levels.swing.abs() / 2.0)
}

// The correction that takes a converter's own levels to the target, or none if it's out of range.
fn correction(own: Levels, target: Levels) -> Correction? {
  spec is_in_range = own.midpoint.abs() <= 32_768.0
    and target.midpoint.abs() <= 32_768.0
    and 1.0 <= own.swing.abs() <= 65_536.0
    and target.swing.abs() <= 65_536.0

  // Once they're corrected, the levels are the target's, as nearly as fixed point allows.
  claim if is_in_range and result is some(found) {
    (own.midpoint * F64(found.gain) + F64(found.offset) - target.midpoint * F64(unity)).abs()
        <= 0.501
      and (F64(found.gain) - target.swing / own.swing * F64(unity)).abs() <= 0.501
  }

  gain = try Gain.of(try (target.swing / own.swing * F64(unity)).round().to_int())
  offset = try (target.midpoint * F64(unity) - own.midpoint * F64(gain)).round().to_int()
  Correction { gain, offset: try Offset.of(offset) }
}

// When the ramp may have passed its midpoint, or none if it's too flat to say at all.
fn window(ramp: Ramp, count: ConverterCount, skew: Skew) -> Window? {
  time = ramp.time * F64(count * tick)
  doubt = ramp.doubt * F64(count * tick) + skew * F64(tick)
  Window {
    earliest: try Time.of(try (time - doubt).floor().to_int()),
    latest: try Time.of(try (time + doubt).ceil().to_int()),
  }
}
