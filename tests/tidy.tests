// Tones near a whole or half number of cycles a round, where each converter sees a slow change.

import math { tau }
import stagger { Format }
import ./ideal

const sixteen_bits = Format { bits: 16 }

test "a tone that fades near a tidy frequency doesn't give false skews" {
  recordings = ideal.record(sixteen_bits, [1000, 1000], (_, tick) => {
    29_000.0 * (1.0 - 0.002 * tick / 2000.0) * (tau * 0.250003 * tick).sin()
  })

  ideal.expect_no_skew_or_poor_tone(sixteen_bits, recordings)
}

test "nor does one that drifts" {
  recordings = ideal.record(sixteen_bits, [100, 100, 100, 100], (_, tick) => {
    29_000.0 * (tau * 0.2495 * tick + 0.8).sin() + 150.0 * tick / 400.0
  })

  ideal.expect_no_skew_or_poor_tone(sixteen_bits, recordings)
}

test "a steady tone that gains just over two cycles on a tidy frequency is accepted" {
  format = Format { bits: 12 }
  recordings = ideal.record(format, [1000, 1000], (converter, tick) => {
    1800.0 * (tau * 0.2511 * (tick + [-0.05, 0.05][converter])).sin()
  })

  skews = ideal.measure_skews(format, recordings)
  expect (skews[0] + 0.05).abs() <= 0.001 and (skews[1] - 0.05).abs() <= 0.001
}
