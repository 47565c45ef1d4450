// Calibration from a ramp as a driver delivers it: in numbered buffers, some of which may be lost.

import stagger { Calibration, Format, calibrate }

const twelve_bits = Format { bits: 12 }

// What one buffer holds.
data Run { converter: Int, first: Size, codes: List<i16> }

// The samples from `first` to `last` of one of README.md's two converters.
fn run(converter: Int, first: Size, last: Size) -> Run {
  (first_tick, zero) = if converter == 0 { (1, 7) } else { (0, -7) }
  codes = List.filled_by(last + 1 - first, index => {
    tick = first_tick + 2 * (first + index)
    i16(((tick - 200) * 50).clamp(-1500, 1500) + zero)
  })

  Run { converter, first, codes }
}

fn calibrated(converters: Int, runs: [Run], format: Format = twelve_bits) -> Calibration {
  recordings = List.filled_by(converters, converter => {
    format.pack(runs.filter(each_run => each_run.converter == converter).flat_map(own => own.codes))
  })

  calibrate(format, recordings)
}

test "a sample that's lost before the ramp doesn't pass for a shorter delay" {
  expect calibrated(2, [run(0, 0, 19), run(0, 21, 199), run(1, 0, 199)]) fails
}
