// Tones near a whole or half number of cycles a round, where each converter sees a slow change.

import math { tau }
import random
import stagger { Format }
import ../examples/simulated_rig { Rig, as_buffers }
import ./helpers { expect_no_skew_or_poor_tone, expect_skews, expect_true_skews }
import ./ideal

const twelve_bits = Format { bits: 12 }
const sixteen_bits = Format { bits: 16 }

test "a tone that fades near a tidy frequency doesn't give false skews" {
  recordings = ideal.record(sixteen_bits, [1000, 1000], (_, tick) => {
    29_000.0 * (1.0 - 0.002 * tick / 2000.0) * (tau * 0.250003 * tick).sin()
  })

  expect_no_skew_or_poor_tone(sixteen_bits, recordings)
}

test "a tone that drifts near a tidy frequency doesn't give false skews" {
  recordings = ideal.record(sixteen_bits, [100, 100, 100, 100], (_, tick) => {
    29_000.0 * (tau * 0.2495 * tick + 0.8).sin() + 150.0 * tick / 400.0
  })

  expect_no_skew_or_poor_tone(sixteen_bits, recordings)
}

test "a steady tone that gains just over two cycles on a tidy frequency is accepted" {
  skews = [-0.05, 0.05]
  expect_skews(twelve_bits, ideal.tone(0.2511, [1000, 1000], skews), skews)
}

test "a steady tone is refused 1.4 cycles from a tidy frequency, and accepted 1.6 from it" {
  (near, far) = each((0.2507, 0.2508), (0.2493, 0.2492))
  (sizes, skews) = ([1000, 1000], [-0.05, 0.05])
  expect ideal.measure_skews(twelve_bits, ideal.tone(near, sizes, skews)) fails :poor_tone
  expect_skews(twelve_bits, ideal.tone(far, sizes, skews), skews)
}

type Trend = straight | curved | settling | bowed

// From 0 to 1, as the recording goes from 0 to 1.
fn Trend.at(self, progress: F64) -> F64 {
  match self {
    :straight => progress
    :curved => progress * progress
    :settling => 1.0 - (-4.0 * progress).exp()
    :bowed => 4.0 * progress * (1.0 - progress)
  }
}

test "however near a tidy frequency a tone fades or drifts, it gives the truth or a refusal" (
  trend: Trend,
  seed: Int,
) {
  var rng = random.new(seed)
  for _ in 0..12 {
    (count, rounds) = (rng.between(2, 8), [40, 100, 400][rng.below(3)])
    var rig = Rig(sixteen_bits, count, [0.0, 0.5][rng.below(2)], rng.below(1 << 30))
    for edit channel in rig.channels { channel.skew *= 5.0 }

    // Over the recording, it gains or loses from 0.002 to 20 cycles on a tidy frequency.
    (tidy, length) = (F64(rng.between(1, count * 4 / 5)) / F64(2 * count), F64(rounds * count))
    gained = 0.002 * F64(10_000).pow(rng.float()) * if rng.chance(0.5) { 1.0 } else { -1.0 }
    (frequency, phase) = ((tidy + gained / length).clamp(0.02, 0.4), tau * rng.float())
    size = 0.0003 * F64(100).pow(rng.float())
    (fade, drift) = if rng.chance(0.5) { (size, 0.0) } else { (0.0, size) }
    recordings = rig.record(rounds, time => {
      change = trend.at(time / length)
      0.85 * ((1.0 - fade * change) * (tau * frequency * time + phase).sin() + drift * change)
    })

    calibration = stagger.measure_skews(rig.true_calibration(), as_buffers(recordings)) catch e {
      expect e is :poor_tone
      continue
    }

    expect_true_skews(rig, calibration)
  }
}

// Only a long recording shows this. A drift spoils each eighth of it alike, so they all agree.
test "a tone that drifts eight cycles from a tidy frequency doesn't give false skews" {
  drift = each(500.0, 600.0, 700.0, 800.0)
  recordings = ideal.record(sixteen_bits, List.filled(8, 10_000), (_, tick) => {
    29_000.0 * (tau * 0.1249 * tick).sin() + drift * tick / 80_000.0
  })

  expect_no_skew_or_poor_tone(sixteen_bits, recordings)
}
