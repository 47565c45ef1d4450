// The types and checks that several files of tests share.

import stagger { Calibration, Format, Tolerances, Turn }
import ../examples/simulated_rig { Rig, as_buffers }
import ./ideal

// How many converters a rig has. It's SPEC.md's limit, and isn't taken from the package.
pub type Count = Int where 1 <= it <= 8

// Delivers each converter's ramp whole. delivery.tests tries ramps that are cut up or have gaps.
pub fn calibrate(
  format: Format,
  recordings: [List<u8>],
  tolerances: Tolerances = Tolerances {},
) -> Calibration {
  stagger.calibrate(format, recordings.size, as_buffers(recordings), tolerances)
}

pub fn expect_true_timing(rig: Rig, calibration: Calibration) {
  for converter, channel in rig.channels {
    turn = calibration.order[channel.slot]
    expect turn.converter == converter and turn.delay == channel.delay
  }
}

// Also checks that the skews add up to zero, and that nothing else has changed. The tone is taken
// to have been measured with the rig's true calibration, unless a ramp's is given.
pub fn expect_true_skews(rig: Rig, calibration: Calibration, ramped: Calibration? = none) {
  average = rig.channels.sum(channel => channel.skew) / F64(rig.channels.size)
  for channel in rig.channels {
    expect (F64(calibration.order[channel.slot].skew) - (channel.skew - average)).abs() <= 0.001
  }

  before = ramped else rig.true_calibration()
  expect calibration.order.sum(turn => turn.skew.units) == 0
  expect calibration.format == rig.format
  expect calibration.order.map(turn => Turn { ..turn, skew: 0 }) == before.order
}

// These two take the recordings of ideal converters.
pub fn expect_skews(format: Format, recordings: [List<u8>], skews: [F64]) {
  measured = ideal.measure_skews(format, recordings)
  for converter, skew in skews { expect (measured[converter] - skew).abs() <= 0.001 }
}

pub fn expect_no_skew_or_poor_tone(format: Format, recordings: [List<u8>]) {
  skews = ideal.measure_skews(format, recordings) catch refusal {
    expect refusal is :poor_tone
    return
  }

  expect skews.all(skew => skew.abs() <= 0.001)
}
