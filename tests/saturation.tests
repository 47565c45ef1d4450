// Ramps on which a converter saturates a little before an end.

import stagger { Calibration, Format }
import ../examples/simulated_rig { as_buffers }
import ./ideal

fn calibrate(format: Format, recordings: [List<u8>]) -> Calibration {
  stagger.calibrate(format, recordings.size, as_buffers(recordings))
}

// Two converters record a ramp from tick 400 to `end`, and number 0 reads no higher than `cap`.
fn capped(format: Format, size: Size, end: F64, top: F64, cap: F64) -> Calibration {
  calibrate(format, ideal.record(format, [size, size], (converter, tick) => {
    level = ideal.ramp(tick, 400.0, end, -top, top)
    if converter == 0 { min(level, cap) } else { level }
  }))
}

test "a converter that tops out just short of a slow ramp's end isn't swapped with the other" {
  cap = F64(each(1560..1600))
  calibration = capped(Format { bits: 12 }, 700, 1000.0, 1600.0, cap) catch _ { return }
  expect ideal.has_true_timing(calibration)
}

test "nor is it with 8 bits" {
  calibration = capped(Format { bits: 8 }, 420, 440.0, 100.0, F64(each(70..100))) catch _ { return }
  expect ideal.has_true_timing(calibration)
}

test "those ramps are accepted if neither converter saturates" {
  expect ideal.has_true_timing(capped(Format { bits: 12 }, 700, 1000.0, 1600.0, 1600.0))
  expect ideal.has_true_timing(capped(Format { bits: 8 }, 420, 440.0, 100.0, 100.0))
}
