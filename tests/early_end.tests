// Recordings in which some converters end earlier than others.

import stagger { Calibration, Combiner, Format, levels_per_code }
import ../examples/simulated_rig { as_buffers }
import ./ideal

const eight_bits = Format { bits: 8 }
const twelve_bits = Format { bits: 12 }

fn calibrate(format: Format, recordings: [List<u8>]) -> Calibration {
  stagger.calibrate(format, recordings.size, as_buffers(recordings))
}

// What each of two ideal converters reads for a steady input, in codes.
fn readings(calibration: Calibration, input: F64) -> List<F64> {
  live = ideal.record(calibration.format, [1, 1], (_, _) => input)
  var combiner = Combiner(calibration)
  combiner.combine(1, as_buffers(live)).map(sample => {
    F64(sample.level() else panic("it's a hole")) / F64(levels_per_code)
  })
}

test "two converters agree after a ramp that settles, though one ends early" {
  sizes = each([200, 5000], [5000, 200])
  recordings = ideal.record(eight_bits, sizes, (_, tick) => {
    if tick < 210.0 { return ideal.ramp(tick, 200.0, 210.0, -100.0, 106.0) }
    100.0 + 6.0 * (-(tick - 210.0) / 600.0).exp()
  })

  round = readings(calibrate(eight_bits, recordings), 100.0)
  expect (round[0] - round[1]).abs() <= 0.25
}

test "a steady ramp is accepted, though one converter ends early" {
  calibration = calibrate(twelve_bits, ideal.record(twelve_bits, [300, 5000], (_, tick) => {
    ideal.ramp(tick, 400.0, 420.0, -1600.0, 1600.0)
  }))

  expect ideal.has_true_timing(calibration) and readings(calibration, 1000.0) == [1000.0, 1000.0]
}
