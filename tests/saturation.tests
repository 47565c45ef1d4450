// Ramps on which a converter saturates a little before an end.

import random
import stagger { Calibration, Format }
import ../examples/simulated_rig { Rig }
import ./helpers { calibrate, expect_true_timing }
import ./ideal

// Two converters record a ramp from tick 400 to `end`, and number 0 reads no higher than `cap`.
fn capped(format: Format, size: Size, end: F64, top: F64, cap: F64) -> Calibration {
  calibrate(format, ideal.record(format, [size, size], (converter, tick) => {
    level = ideal.ramp(tick, 400.0, end, -top, top)
    if converter == 0 { min(level, cap) } else { level }
  }))
}

test "a converter that tops out just short of a slow ramp's end isn't swapped with the other" {
  cap = F64(each(1560..1600))
  calibration = capped(Format { bits: 12 }, 700, 1000.0, 1600.0, cap) catch _ { return }
  expect ideal.has_true_timing(calibration)
}

test "an 8-bit converter that tops out just short of a ramp's end isn't swapped with the other" {
  calibration = capped(Format { bits: 8 }, 420, 440.0, 100.0, F64(each(70..100))) catch _ { return }
  expect ideal.has_true_timing(calibration)
}

test "slow ramps of 12 and 8 bits are accepted if neither converter saturates" {
  expect ideal.has_true_timing(capped(Format { bits: 12 }, 700, 1000.0, 1600.0, 1600.0))
  expect ideal.has_true_timing(capped(Format { bits: 8 }, 420, 440.0, 100.0, 100.0))
}

test "a slight loss leaves the order in doubt, and a larger one shows as a shorter ramp" {
  (cap, reason) = each(
    (1580.0, "the ramp fits more than one order of converters 0 and 1"),
    (1570.0, "converters 0 and 1 disagree on how long the ramp took"),
  )

  expect capped(Format { bits: 12 }, 700, 1000.0, 1600.0, cap) fails refusal
    and "{refusal}" == reason
}

// How many ticks of the ramp a converter loses at its start and at its end.
data Loss { start: F64 = 0.0, end: F64 = 0.0 }

fn Loss.at_either_end(ticks: F64, edit rng: random.Rng) -> Loss {
  if rng.chance(0.5) { Loss { start: ticks } } else { Loss { end: ticks } }
}

// The ramp rises or falls by about `steepness` codes a tick, and takes at least five rounds.
fn Rig.expect_truth_or_refusal(edit self, steepness: F64, losses: [Loss]) {
  swing = 1.6 * F64(@format.max_code())
  ticks = max((swing / steepness).to_int_clamped(0, 10_000), 5 * @channels.size)
  top = if @rng.chance(0.5) { 0.8 } else { -0.8 }
  recordings = @record_shapes(ticks, (converter, progress) => {
    loss = losses[converter]
    top * (2.0 * progress.clamp(loss.start / F64(ticks), 1.0 - loss.end / F64(ticks)) - 1.0)
  })

  calibration = calibrate(@format, recordings) catch _ { return }
  expect_true_timing(self, calibration)
}

test "however one converter saturates, on any ramp, it gives the truth or a refusal" (seed: Int) {
  var rng = random.new(seed)
  for _ in 0..30 {
    (count, noise) = ([2, 2, 3, 4, 8][rng.below(5)], [0.0, 0.3, 1.0, 3.0][rng.below(4)])
    var rig = Rig(Format { bits: rng.between(8, 12) }, count, noise, rng.below(1 << 30))

    // A loss of two rounds moves a converter by one. It may lose a little at the other end too.
    (large, small) = (3.0 * F64(count) * rng.float(), [0.0, rng.float()][rng.below(2)])
    loss = Loss.at_either_end(large, edit rng)
    var losses = List.filled(count, Loss {})
    losses[rng.below(count)] = Loss { start: max(loss.start, small), end: max(loss.end, small) }
    rig.expect_truth_or_refusal((2.0 + 12.0 * rng.float()) * (1.0 + noise), losses)
  }
}

// README.md gives the limits: one converter has to see the whole ramp, and the noise be slight.
test "a ramp on which several converters saturate, at either end, gives the truth or a refusal" (
  seed: Int,
) {
  var rng = random.new(seed)
  for _ in 0..30 {
    (count, noise) = ([3, 3, 4, 8][rng.below(4)], [0.0, 0.3][rng.below(2)])
    var rig = Rig(Format { bits: rng.between(8, 12) }, count, noise, rng.below(1 << 30))

    // Each moves by about a whole number of ticks, so that they often seem to take turns.
    var losses = List.filled_by(count, _ => {
      Loss.at_either_end([0.0, 2.0, 2.0, 4.0][rng.below(4)] * (0.8 + 0.4 * rng.float()), edit rng)
    })

    losses[rng.below(count)] = Loss {}
    rig.expect_truth_or_refusal(5.0 + 10.0 * rng.float(), losses)
  }
}

test "allowing for saturation refuses few good ramps, even at the limit of the method" {
  (noise, least) = each((0.3, 97), (0.6, 70))
  var accepted = 0
  for seed in 0..100 {
    var rig = Rig(Format { bits: 8 }, 8, noise, seed)
    _ = calibrate(rig.format, rig.record_ramp(40)) catch _ { continue }
    accepted += 1
  }

  expect accepted >= least
}

test "saturation that's accepted leaves the gains as close as README.md says" (seed: Int) {
  var rng = random.new(seed)
  for (bits, percents) in [
    (8, [30.0, 40.0]),
    (9, [20.0, 25.0]),
    (10, [5.0, 7.0]),
    (12, [1.2, 1.6]),
    (14, [0.3, 0.4]),
    (16, [0.08, 0.1]),
  ] {
    for (noise, limit) in [(0.5, percents[0] / 100.0), (1.0, percents[1] / 100.0)] {
      count = rng.between(2, 4)
      var rig = Rig(Format { bits }, count, noise, rng.below(1 << 30))
      end = 1.0 - 1.5 * limit * rng.float()
      recordings = rig.record_shapes(count * if bits < 10 { 5 } else { 10 }, (converter, time) => {
        -0.8 + 1.6 * time.clamp(0.0, if converter == 0 { end } else { 1.0 })
      })

      order = (calibrate(rig.format, recordings) catch _ { continue }).order
      gains = order.map(turn => rig.channels[turn.converter].gain * F64(turn.correction.gain))
      expect gains.all(a => gains.all(b => a / b <= 1.0 + limit))
    }
  }
}
