// Weaves up to eight converters that take turns on one signal into a single, evenly timed stream.

pub module

// In a control loop, a panic loses the shot.
must not panic

import ./src/averager
import ./src/calibration
import ./src/combiner
import ./src/delivery
import ./src/order { Timing, firing_order, has_lags }
import ./src/packing
import ./src/recording { all_recorded_codes, check_recordings, is_complete, is_due }
import ./src/refusal
import ./src/sample
import ./src/saturation { doubtful_neighbors }
import ./src/survey { survey }
import ./src/tolerances
import ./src/tone { with_measured_skews }
import ./src/tone_terms { differ_in_skews, has_clipped, is_first_clipped, total_skew }

// What the converters deliver.
pub type Format = packing.Format
pub type Bits = packing.Bits
pub type Coding = packing.Coding
pub type Buffer = packing.Buffer

// Combining it, and the stream that comes out.
pub type Combiner = combiner.Combiner
pub type BlockError = delivery.BlockError
pub type Sample = sample.Sample
pub type Mark = sample.Mark
pub const hole: Sample = sample.hole
pub const levels_per_code = sample.levels_per_code

// Averaging the stream down.
pub type Averager = averager.Averager
pub type GroupSize = averager.GroupSize

// What calibration finds.
pub type Calibration = calibration.Calibration
pub type Turn = calibration.Turn
pub type Converter = calibration.Converter
pub type Correction = sample.Correction
pub type Gain = sample.Gain
pub type Offset = sample.Offset
pub const unity = sample.unity
pub type ClockSkew = calibration.ClockSkew
pub type Ticks = calibration.Ticks

// What it allows for, and why it may be refused.
pub type Tolerances = tolerances.Tolerances
pub type Skew = tolerances.Skew
pub type Nonlinearity = tolerances.Nonlinearity
pub type Refusal = refusal.Refusal

// Works out a rig's firing order, delays and corrections.
//
// The buffers are like a live block's, but each converter's samples have to run from number 0 with
// none missing. The signal has to rest at one level, ramp, and then rest at another.
pub fn calibrate(
  format: Format,
  converters: Int,
  buffers: [Buffer],
  tolerances: Tolerances = Tolerances {},
) -> Calibration fails Refusal {
  spec surveyed = survey(format, converters, buffers, tolerances)

  // A recording with a missing sample is never accepted, and the refusal names one that is missing.
  claim if succeeds { is_complete(format, converters, buffers) }
  claim if fails error { is_due(error, format, converters, buffers) }

  // However the rig is really timed, if that fits what was measured then it's the answer, or
  // there's a refusal. So two timings that both fit can't be told apart by a guess.
  claim if succeeds {
    surveyed returns found and every truth: Timing {
      if truth.fits(found.windows()) { has_lags(result.order, truth.lags) }
    }
  }

  // Clear windows are accepted, unless saturation may have moved them.
  claim if surveyed returns found {
    every truth: Timing {
      if truth.is_clear_from(found.windows()) {
        firing_order(found.windows()) returns order
          and succeeds == (doubtful_neighbors(order, found.ramps(), tolerances.skew) is none)
      }
    }
  }

  claim if surveyed returns found {
    every truth: Timing {
      if truth.fits(found.windows()) { never fails :uneven_timing(_, _) }
    }
  }

  // Only the differences of delays can be measured, and none is longer than it has to be.
  claim if succeeds { result.order[result.order.size - 1].delay == 0 }

  // A ramp isn't fine enough to measure skews.
  claim if succeeds {
    every turn in result.order { turn.skew == 0 }
  }

  // Each converter keeps its own correction.
  claim if succeeds {
    surveyed returns found
      and result.format == format
      and result.order.size == converters
      and every turn in result.order {
        turn.correction == found.findings[turn.converter].correction
      }
  }

  claim never panics
  claim terminates

  found = survey(format, converters, buffers, tolerances)
  timed = firing_order(found.windows())
  if doubtful_neighbors(timed, found.ramps(), tolerances.skew) is some((a, b)) {
    fail :ambiguous_order(a, b)
  }

  turns = timed.map(turn => {
    Turn { ..turn, correction: found.findings[turn.converter].correction, skew: 0 }
  })

  Calibration { format, order: turns }
}

// Returns the calibration with each converter's skew, in place of any that it had.
//
// The buffers are like a ramp's, with no sample missing. The signal has to be one steady sine tone,
// from 0.02 to 0.4 of the combined rate.
pub fn measure_skews(calibration: Calibration, buffers: [Buffer]) -> Calibration fails Refusal {
  spec format = calibration.format
  spec converters = calibration.order.size
  spec recordings = all_recorded_codes(format, converters, buffers)

  // A bad buffer and a gap come first, just as for a ramp, and then the first converter that clips.
  claim if succeeds { is_complete(format, converters, buffers) }
  claim if fails error { is_due(error, format, converters, buffers) }
  claim if fails :clipped(converter) { is_first_clipped(format, recordings, converter) }
  claim if is_complete(format, converters, buffers)
      and recordings.any(codes => has_clipped(format, codes)) {
    fails :clipped(_)
  }

  claim if succeeds {
    differ_in_skews(calibration, result) and total_skew(result.order) == 0
  }

  claim never panics
  claim terminates

  check_recordings(calibration.format, calibration.order.size, buffers)
  codes = all_recorded_codes(calibration.format, calibration.order.size, buffers)
  with_measured_skews(calibration, codes)
}
