// Calibration, tried on simulated rigs whose true order, delays and mismatches are known.

import math { tau }
import sim
import stagger { Calibration, Coding, Combiner, Format, Tolerances }
import ../examples/simulated_rig { Channel, Rig, as_buffers }
import ./helpers { Count, calibrate, expect_true_timing }

const twelve_bits = Format { bits: 12 }

test "a good ramp gives the true order and delays" (
  count: Count,
  coding: Coding,
  falls: Bool,
  seed: Int,
) {
  format = Format { bits: 10 + Sim.below(7), coding }
  var rig = Rig(format, count, F64(Sim.below(11)) / 10.0, seed)
  end = if falls { -0.8 } else { 0.8 }
  recordings = rig.record_ramp(10 * count, -end, end)
  expect_true_timing(rig, calibrate(format, recordings))
}

test "eight 8-bit converters can be calibrated by a steep ramp" {
  var rig = Rig(Format { bits: 8 }, 8, 0.3, each(1..=20))
  recordings = rig.record_ramp(36, -0.9, 0.9)
  expect_true_timing(rig, calibrate(rig.format, recordings))
}

test "a delay can be much longer than the ramp" {
  var rig = Rig(twelve_bits, 4, 1.0, 1)
  for edit channel in rig.channels { channel.delay = 50 * (3 - channel.slot) }
  recordings = rig.record_ramp(40)
  expect_true_timing(rig, calibrate(twelve_bits, recordings))
}

test "a poor ramp gives the truth or a refusal" (format: Format, count: Count, seed: Int) {
  var rig = Rig(format, count, [0.0, 0.2, 0.6, 2.0, 10.0][Sim.below(5)], seed)
  for edit channel in rig.channels {
    // These reach the limits of the default tolerances.
    channel.skew *= 5.0
    channel.bow = [-0.5, 0.0, 0.5][Sim.below(3)]
  }

  for ticks in [10, 30, 100, 300, 1000, 3000] {
    recordings = rig.record_ramp(ticks, -0.3, 0.4)
    calibration = calibrate(format, recordings) catch _ { continue }
    expect_true_timing(rig, calibration)
  }
}

test "two orders that record the very same bytes are refused" {
  // The ramp climbs one code in a round, so rounding hides a tick's difference.
  var rig = Rig(twelve_bits, 2, 0.0, 1)
  recordings = [0, 1].map(first => {
    rig.channels =
      [first, 1 - first].map(slot => Channel { slot, delay: 0, skew: 0.0, gain: 1.0, zero: -0.25 })
    rig.record(2400, time => (time / 2.0 - 1200.0).clamp(-600.0, 600.0) / 2047.0)
  })

  expect recordings[0] == recordings[1]
  perfect = Tolerances { skew: 0.0, nonlinearity: 0.0 }
  expect calibrate(twelve_bits, recordings[0], perfect) fails :ambiguous_order(0, 1)
}

test "a ramp that's too slow or too noisy is refused" {
  (ticks, noise) = each((20_000, 1.0), (400, 40.0))
  var rig = Rig(twelve_bits, 4, noise, 1)
  expect calibrate(twelve_bits, rig.record_ramp(ticks)) fails :ambiguous_order(_, _)
}

test "hum on one converter doesn't pass for a delay" {
  // The hum is about as large as the noise, and at its crest it's worth two ticks of this ramp.
  var rig = Rig(twelve_bits, 2, 6.0, 1)
  recordings = rig.record_shapes(800, (converter, progress) => {
    hum = if converter == 0 { 10.0 * (tau * (progress - 0.5) / 2.0).cos() } else { 0.0 }
    -0.8 + 1.6 * progress.clamp(0.0, 1.0) + hum / 2047.0
  })

  expect calibrate(twelve_bits, recordings) fails :ambiguous_order(0, 1)
}

test "the same recording twice is refused" {
  var rig = Rig(twelve_bits, 4, 1.0, 1)
  var recordings = rig.record_ramp(80)
  recordings[3] = copy recordings[1]
  expect calibrate(twelve_bits, recordings) fails :ambiguous_order(1, 3)
}

test "a skewed converter is refused, unless the tolerances allow it" {
  var rig = Rig(twelve_bits, 4, 1.0, 1)
  rig.channels[2].skew = 0.45
  recordings = rig.record_ramp(80)
  expect calibrate(twelve_bits, recordings) fails :uneven_timing(0, 2)
  expect_true_timing(rig, calibrate(twelve_bits, recordings, Tolerances { skew: 0.21 }))
}

test "less linear converters need a steeper ramp" {
  var rig = Rig(twelve_bits, 4, 1.0, 1)
  rough = Tolerances { nonlinearity: 8.0 }
  slow = rig.record_ramp(400)
  expect calibrate(twelve_bits, slow) succeeds
  expect calibrate(twelve_bits, slow, rough) fails :ambiguous_order(_, _)
  expect calibrate(twelve_bits, rig.record_ramp(80), rough) succeeds
}

test "a converter that's wired backward or on another range is named" {
  var rig = Rig(twelve_bits, 4, 1.0, 1)
  rig.channels[2].gain = each(-1.0, 0.5)
  expect calibrate(twelve_bits, rig.record_ramp(80)) fails :mismatched(2)
}

test "a tiny ramp isn't trusted for the whole range" {
  // It's steep enough to time. But it climbs 41 codes, so rounding leaves each gain 2% in doubt.
  var rig = Rig(twelve_bits, 2, 0.0, 3)
  expect calibrate(twelve_bits, rig.record_ramp(12, -0.01, 0.01)) fails :too_small
}

test "a ramp has to cover a quarter of the range in the middle, and more toward an end" {
  sign = each(1.0, -1.0)
  var rig = Rig(twelve_bits, 4, 1.0, 1)
  expect calibrate(twelve_bits, rig.record_ramp(40, -0.27 * sign, 0.27 * sign)) succeeds
  expect calibrate(twelve_bits, rig.record_ramp(40, -0.23 * sign, 0.23 * sign)) fails :too_small
  expect calibrate(twelve_bits, rig.record_ramp(40, 0.0, 0.72 * sign)) succeeds
  expect calibrate(twelve_bits, rig.record_ramp(40, 0.0, 0.62 * sign)) fails :too_small
}

test "one converter has no gain to match, so a small ramp will do" {
  var rig = Rig(twelve_bits, 1, 1.0, 1)
  expect calibrate(twelve_bits, rig.record_ramp(10, 0.0, 0.1)) succeeds
}

test "a converter that stops short of the ramp's end doesn't pass for an early one" {
  // Its amplifier saturates, or it stalls and repeats its last code, a fifth before the end.
  var rig = Rig(twelve_bits, 4, 1.0, 1)
  recordings = rig.record_shapes(40, (converter, progress) => {
    -0.8 + 1.6 * progress.clamp(0.0, if converter == 2 { 0.8 } else { 1.0 })
  })

  expect calibrate(twelve_bits, recordings) fails :different_ramps(0, 2)
}

type Fault = starts_late | stops_short | slews

// How far a faulty converter sees the ramp to have got, when it loses this share of it.
fn Fault.distort(self, progress: F64, share: F64) -> F64 {
  match self {
    :starts_late => progress.clamp(share, 1.0)
    :stops_short => progress.clamp(0.0, 1.0 - share)
    :slews => (progress * (1.0 - share)).clamp(0.0, 1.0)
  }
}

test "a converter that can't follow a good ramp gives the truth or a refusal" (
  fault: Fault,
  seed: Int,
) {
  count = 2 + Sim.below(7)
  var rig = Rig(Format { bits: 12 + Sim.below(5) }, count, F64(Sim.below(11)) / 10.0, seed)
  (faulty, share) = (rig.rng.below(count), 0.3 * rig.rng.float())
  recordings = rig.record_shapes(10 * count, (converter, progress) => {
    -0.8 + 1.6 * fault.distort(progress, if converter == faulty { share } else { 0.0 })
  })

  calibration = calibrate(rig.format, recordings) catch _ { return }
  expect_true_timing(rig, calibration)

  // With only eight samples on the slope, noise can hide a loss of a few percent.
  gains =
    calibration.order.map(turn => rig.channels[turn.converter].gain * F64(turn.correction.gain))
  expect gains.all(a => gains.all(b => a / b < 1.05))
}

test "a recording whose slope is all but flat is refused, and doesn't panic" {
  // The rests are noisy, with means a millionth of a code apart. The slope between them is so
  // slight that the doubt in its timing is too large for an Int.
  var before =
    List.filled_by(1000, index => i16(100 * if index < 64 { index / 32 } else { index % 2 }))
  var after = before.reversed().map(code => 100 - code)
  after.insert(500, 100)
  var slope = List.filled(8000, i16(80))
  (before[101], after[100], slope[3996]) = (101, -49, 81)
  codes = before + List.filled(2668, i16(0)) + slope + List.filled(2668, i16(100)) + after
  expect calibrate(twelve_bits, [twelve_bits.pack(codes)]) fails :no_ramp(0)
}

test "there have to be from one to eight converters" {
  expect calibrate(twelve_bits, List.filled(each(0, 9), List<u8>())) fails :converter_count
}

test "after calibration, a live signal comes out smooth and on time" (count: Count, seed: Int) {
  var rig = Rig(twelve_bits, count, 0.6, seed)
  calibration = calibrate(twelve_bits, rig.record_ramp(20 * count))

  // With the noise off, what's left is half a code of rounding and the corrections' own error. A
  // sample that was one tick out of place would be 4 codes off.
  rig.noise = 0.0
  rounds = 800 / count
  live = rig.record(rounds, time => -0.8 + 0.002 * time)
  var combiner = Combiner(calibration)
  stream = combiner.combine(rounds, as_buffers(live))

  gain = median(rig.channels.map(channel => channel.gain))
  zero = median(rig.channels.map(channel => channel.zero))
  for time, sample in stream[calibration.latency() * count..] {
    expected = (-0.8 + 0.002 * F64(time)) * 2047.0 * gain + zero
    expect sample.mark() == :good
    expect sample.level() is some(level) and (F64(level) / 16.0 - expected).abs() < 1.0
  }
}

test "after calibration, the converters agree on a steady input in any format" (
  format: Format,
  count: Count,
  seed: Int,
) {
  // With 8 bits a tick is only six codes, so 0.6 of noise can rightly leave the order in doubt.
  var rig = Rig(format, count, if format.bits == 8 { 0.3 } else { 0.6 }, seed)
  calibration = calibrate(format, rig.record_ramp(4 * count + 4, -0.9, 0.9))

  // Each rest averages 200 samples, so the corrections are good to about a fifth of a code. With
  // the noise off, rounding adds half a code, and a gain's last bit up to another half at 16 bits.
  limit = 2.0 * (0.2 + 0.5 + F64(format.max_code()) / F64(2 * stagger.unity))
  expect_agreement(edit rig, calibration, limit)
}

test "whatever ramp is accepted, the converters agree over the whole range" (
  format: Format,
  count: Count,
  seed: Int,
) {
  var rig = Rig(format, count, F64(Sim.below(11)) / 10.0, seed)
  from = 1.8 * rig.rng.float() - 0.9
  to = from + (1.8 * rig.rng.float() - 0.9 - from) * [1.0, 0.3, 0.03][Sim.below(3)]
  calibration = calibrate(format, rig.record_ramp(6 * count, from, to)) catch _ { return }

  // A rest's level is good to half a code, and that may grow fourfold beyond the ramp's ends. The
  // gain's last bit counts for up to twice as much as it does from the middle of the range.
  limit = 2.0 * (2.0 + 0.5 + F64(format.max_code()) / F64(stagger.unity))
  expect_agreement(edit rig, calibration, limit)
}

// Turns the noise off, and checks that steady inputs read the same to within `limit` codes.
fn expect_agreement(edit rig: Rig, calibration: Calibration, limit: F64) {
  rig.noise = 0.0
  (count, rounds) = (rig.channels.size, calibration.latency() + 24)
  for input in [-0.9, -0.37, 0.0, 0.11, 0.9] {
    live = rig.record(rounds, _ => input)
    buffers = as_buffers(live)
    var combiner = Combiner(calibration)
    round = combiner.combine(rounds, buffers).last_items(count).filter_map(sample => sample.level())
    expect round.size == count
    expect round.all(a => round.all(b => F64(a - b) / 16.0 <= limit))
  }
}

fn median(values: [F64]) -> F64 {
  sorted = values.sorted()
  (sorted[(sorted.size - 1) / 2] + sorted[sorted.size / 2]) / 2.0
}
