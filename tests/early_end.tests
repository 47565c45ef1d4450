// Recordings in which some converters end earlier than others.

import math { tau }
import random
import stagger { Calibration, Combiner, Format, levels_per_code, unity }
import ../examples/simulated_rig { Rig, as_buffers }
import ./helpers { calibrate, expect_no_skew_or_poor_tone, expect_skews, expect_true_skews }
import ./ideal

const eight_bits = Format { bits: 8 }
const twelve_bits = Format { bits: 12 }

// What each of two ideal converters reads for a steady input, in codes.
fn steady_levels(calibration: Calibration, input: F64) -> List<F64> {
  live = ideal.record(calibration.format, [1, 1], (_, _) => input)
  var combiner = Combiner(calibration)
  combiner.combine(1, as_buffers(live)).map(sample => {
    F64(sample.level() else panic("it's a hole")) / F64(levels_per_code)
  })
}

test "two converters agree after a ramp that settles, though one ends early" {
  sizes = each([200, 5000], [5000, 200])
  recordings = ideal.record(eight_bits, sizes, (_, tick) => {
    if tick < 210.0 { return ideal.ramp(tick, 200.0, 210.0, -100.0, 106.0) }
    100.0 + 6.0 * (-(tick - 210.0) / 600.0).exp()
  })

  round = steady_levels(calibrate(eight_bits, recordings), 100.0)
  expect (round[0] - round[1]).abs() <= 0.25
}

test "a steady ramp is accepted, though one converter ends early" {
  calibration = calibrate(twelve_bits, ideal.record(twelve_bits, [300, 5000], (_, tick) => {
    ideal.ramp(tick, 400.0, 420.0, -1600.0, 1600.0)
  }))

  expect ideal.has_true_timing(calibration)
    and steady_levels(calibration, 1000.0) == [1000.0, 1000.0]
}

// Ways for a signal to be unsteady. Every converter sees the same one.
type Change = settles | creeps | steps | hums

// How far it has moved, from -1 to 1, after this many times its own span of time.
fn Change.at(self, time: F64) -> F64 {
  match self {
    :settles => (-time.abs()).exp()
    :creeps => (time / 10.0).clamp(-1.0, 1.0)
    :steps => if time.abs() < 1.0 { 1.0 } else { 0.0 }
    :hums => (tau * time / 4.0).cos()
  }
}

// Keeps this many samples of a packed recording.
fn end_at(format: Format, edit bytes: List<u8>, size: Size) {
  bytes.truncate((size * format.bits).ceil_div(8))
}

// How far apart two converters' corrected readings of one input can be, in codes.
fn Rig.disagreement(self, calibration: Calibration, input: F64) -> F64 {
  levels = calibration.order.map(turn => {
    channel = @channels[turn.converter]
    code = input * channel.gain + channel.zero
    (code * F64(turn.correction.gain) + F64(turn.correction.offset)) / F64(unity)
  })

  (levels.max() else never) - (levels.min() else never)
}

// A long delay makes a converter start early, which is the same thing at the other end.
test "wherever each converter starts and ends, they agree or the ramp is refused" (
  change: Change,
  seed: Int,
) {
  var rng = random.new(seed)
  for _ in 0..5 {
    (count, noise) = (rng.between(2, 5), [0.3, 1.0, 2.0][rng.below(3)])
    var rig = Rig(twelve_bits, count, noise, rng.below(1 << 30))
    for edit channel in rig.channels { channel.delay += [0, 0, 1000][rng.below(3)] }
    (size, span) = (rng.float() * 15.0 * noise, F64(count * rng.between(50, 500)))
    var recordings = rig.record(3000, time => {
      level = ideal.ramp(time, F64(90 * count), F64(100 * count), -1600.0, 1600.0)
      (level + size * change.at((time - F64(95 * count)) / span)) / 2047.0
    })

    for converter, edit bytes in recordings {
      if rng.chance(0.5) {
        end_at(twelve_bits, edit bytes, rig.channels[converter].delay + rng.between(190, 400))
      }
    }

    // The rests that they share have at least 80 samples, which leaves far less than the noise.
    calibration = calibrate(twelve_bits, recordings) catch _ { continue }
    expect [-1600.0, 1600.0].all(input => rig.disagreement(calibration, input) <= noise + 0.25)
  }
}

test "a converter that ends early on a wobbling tone doesn't get a false skew" {
  (sizes, wobble, period) = each(([50, 10_000], 0.01, 1000.0), ([1000, 100_000], 0.002, 20_000.0))
  expect_no_skew_or_poor_tone(twelve_bits, ideal.record(twelve_bits, sizes, (_, tick) => {
    1800.0 * (tau * 0.1037 * tick + wobble * (tau * tick / period).cos()).sin()
  }))
}

test "a steady tone is accepted, though one converter ends early" {
  skews = [-0.05, 0.05]
  expect_skews(twelve_bits, ideal.tone(0.1037, [1000, 10_000], skews), skews)
}

test "wherever each converter ends, an unsteady tone gives the true skews or is refused" (
  change: Change,
  seed: Int,
) {
  var rng = random.new(seed)
  for _ in 0..4 {
    (format, count) = (Format { bits: rng.between(12, 16) }, rng.between(2, 4))
    var rig = Rig(format, count, [0.0, 0.5][rng.below(2)], rng.below(1 << 30))
    for edit channel in rig.channels { channel.delay += rng.below(2) * rng.below(30) }

    // Its phase moves by up to 0.02 radians, which is too little to count as another tone.
    (frequency, size) = (0.02 + 0.38 * rng.float(), 0.02 * rng.float())
    span = F64(count * rng.between(20, 300))
    var recordings = rig.record(1000, time => {
      0.9 * (tau * frequency * time + size * change.at(time / span)).sin()
    })

    for edit bytes in recordings {
      if rng.chance(0.5) { end_at(format, edit bytes, rng.between(32, 300)) }
    }

    // A wobble makes two faint tones. README.md says that one can land where skew makes its own.
    cycles = F64(count) * 2.0 * frequency
    apart = ((cycles - cycles.round()).abs() - F64(count) / span / 4.0).abs()
    if change is :hums and recordings.any(bytes => apart * F64(format.count(bytes)) < 1.0) {
      continue
    }

    calibration = stagger.measure_skews(rig.true_calibration(), as_buffers(recordings)) catch e {
      expect e is :poor_tone
      continue
    }

    expect_true_skews(rig, calibration)
  }
}

test "README.md's 1,000 rounds are enough for the slowest tone, however long the others go on" {
  var rig = Rig(twelve_bits, each(2, 8), 0.5, each(1..=3))
  var recordings = rig.record_tone(3000, 0.02, 1800.0)
  for edit bytes in recordings[..each(1, recordings.size - 1)] {
    end_at(twelve_bits, edit bytes, 1000)
  }

  expect_true_skews(rig, stagger.measure_skews(rig.true_calibration(), as_buffers(recordings)))
}

test "a converter that ends before another begins is refused, as the phase may have jumped" {
  var rig = Rig(Format { bits: 16 }, 2, 0.5, 1)
  (rig.channels[0].delay, rig.channels[1].delay) = (each(195, 200, 300), 0)
  var recordings = rig.record(1000, time => {
    0.9 * (tau * 0.1037 * time + if time < 0.0 { 0.003 } else { 0.0 }).sin()
  })

  end_at(rig.format, edit recordings[0], 200)
  expect stagger.measure_skews(rig.true_calibration(), as_buffers(recordings)) fails :poor_tone
}
