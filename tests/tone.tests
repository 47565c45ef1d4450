// Measuring skews from a tone, on simulated rigs whose true skews are known.

import math { tau }
import random
import stagger { Buffer, Calibration, ClockSkew, Coding, Combiner, Format, Turn, levels_per_code }
import ../examples/simulated_rig { Channel, Rig, as_buffers }
import ./helpers { Count, calibrate, expect_skews, expect_true_skews }
import ./ideal
import ./piece { Piece, buffers_of, whole_pieces }

const twelve_bits = Format { bits: 12 }

// These are in firing order.
const large_skews = [0.1, -0.1, 0.05, -0.05, 0.08, -0.02, -0.09, 0.03]

fn large_rig(skews: [F64; 8] = large_skews, seed: Int = 1) -> Rig {
  (order, delays) = ([3, 0, 6, 1, 7, 4, 2, 5], [2, 0, 5, 1, 0, 3, 1, 0])
  channels = List.filled_by(8, converter => {
    slot = order.find(converter) else never
    Channel { slot, delay: delays[slot], skew: skews[slot], gain: 1.0, zero: 0.0 }
  })

  Rig { format: twelve_bits, channels, noise: 0.5, rng: random.new(seed) }
}

fn Rig.usual_tone(edit self) -> List<List<u8>> { @record_tone(1000, 0.1037, 1800.0) }

fn Rig.measured(self, recordings: [List<u8>]) -> Calibration {
  stagger.measure_skews(@true_calibration(), as_buffers(recordings))
}

fn Rig.measured_on(edit self, rounds: Size, frequency: F64, amplitude: F64) -> Calibration {
  recordings = @record_tone(rounds, frequency, amplitude)
  @measured(recordings)
}

// The signal is in codes.
fn Rig.measured_by(edit self, rounds: Size, signal: fn(F64) -> F64) -> Calibration {
  scale = F64(@format.max_code())
  recordings = @record(rounds, time => signal(time) / scale)
  @measured(recordings)
}

fn sine(frequency: F64, time: F64) -> F64 { (tau * frequency * time).sin() }

test "a tone gives the true skews, however late the converters all are" {
  var rig = large_rig(seed: each(1..=5))
  later = each(0.0, 0.04)
  for edit channel in rig.channels { channel.skew += later }
  calibration = rig.measured_on(1000, 0.1037, 1800.0)
  expect_true_skews(rig, calibration)
  expect calibration.latency() == 6
}

test "earlier skews play no part, and nor does the cutting of the buffers" {
  var rig = large_rig()
  recordings = rig.usual_tone()
  calibration = rig.measured(recordings)
  expect stagger.measure_skews(calibration, as_buffers(recordings)) == calibration

  wholes = whole_pieces(recordings)
  var pieces = List<Piece>()
  for first in 0..1000 by 7 {
    var converters = List.filled_by(8, converter => converter)
    rig.rng.shuffle(edit converters)
    for converter in converters {
      pieces.push(wholes[converter].cut(twelve_bits, first, min(first + 7, 1000)))
    }
  }

  expect stagger.measure_skews(rig.true_calibration(), buffers_of(pieces)) == calibration
}

test "a hidden, missing, doubled or faint tone is refused" {
  var rig = large_rig(seed: each(1..=5))
  expect rig.measured_on(1000, 0.125, 1800.0) fails :poor_tone
  expect rig.measured_on(1000, 0.1037, 0.0) fails :poor_tone
  expect rig.measured_by(
    1000,
    time => 900.0 * (sine(0.1037, time) + sine(0.1571, time)),
  ) fails :poor_tone
  expect rig.measured_on(40, 0.1037, 20.0) fails :poor_tone
}

test "a bad buffer comes before a gap, and that before a clipped code" {
  var rig = large_rig()
  recordings = rig.record_tone(1000, 0.1037, 2100.0)
  expect rig.measured(recordings) fails :clipped(0)

  var pieces = whole_pieces(recordings)
  pieces.push(pieces[6].cut(twelve_bits, 501, 1000))
  pieces[6] = pieces[6].cut(twelve_bits, 0, 500)
  buffers = buffers_of(pieces)
  calibration = rig.true_calibration()
  expect stagger.measure_skews(calibration, buffers) fails :missing_sample(6, 500)
  expect stagger.measure_skews(calibration, buffers + [buffers[0]]) fails :out_of_order(9)
  stranger = Buffer { converter: 8, first: 0, bytes: [] }
  expect stagger.measure_skews(calibration, buffers + [stranger]) fails :unknown_converter(9)
}

test "one clipped code is enough, and comes before a poor tone" {
  var recordings = List.filled(8, twelve_bits.pack([0, 0]))
  recordings[3] = twelve_bits.pack([0, 2047])
  recordings[2] = twelve_bits.pack([-2048, 0])
  expect large_rig().measured(recordings) fails :clipped(2)
}

test "a skew of a quarter of a tick or more is refused, if the tone is good" {
  var rig = large_rig([0.0, 0.0, 0.0, 0.0, each(0.4, -0.4, 0.29, 1.0, 3.0), 0.0, 0.0, 0.0])
  expect rig.measured_on(1000, 0.1037, 1800.0) fails :too_skewed(7)
  expect rig.measured_on(40, 0.1037, 20.0) fails :poor_tone
}

test "the converter that's furthest out is named, though an earlier one is out too" {
  var rig = large_rig([0.0, 0.3, 0.0, 0.0, 0.0, -0.35, 0.0, 0.05])
  expect rig.measured_on(1000, 0.1037, 1800.0) fails :too_skewed(4)
}

test "of two converters that are equally far out, the lower-numbered is named, in either order" {
  (skew, converters) = (each(0.3, -0.3), each([0, 1], [1, 0]))
  by_slot = ideal.tone(0.1037, [1000, 1000], [-skew, skew])
  buffers = [
    Buffer { converter: converters[0], first: 0, bytes: by_slot[0] },
    Buffer { converter: converters[1], first: 0, bytes: by_slot[1] },
  ]

  order = converters.map(converter => Turn { converter })
  expect stagger.measure_skews(Calibration { format: twelve_bits, order }, buffers) fails refusal
    and "{refusal}" == "converter 0 fires a quarter of a tick or more from its even place"
}

test "a tone isn't refused just for being faster than README.md advises" {
  skews = [-0.05, 0.05]
  expect_skews(twelve_bits, ideal.tone(0.45, [1000, 1000], skews), skews)
}

test "a tone needs 32 samples from each converter" {
  skews = [-0.05, 0.05]
  expect ideal.measure_skews(twelve_bits, ideal.tone(0.3037, [31, 31], skews)) fails :poor_tone
  expect_skews(twelve_bits, ideal.tone(0.3037, [32, 32], skews), skews)
}

fn any_rig(format: Format, count: Count, noise: F64, seed: Int) -> Rig {
  var rig = Rig(format, count, noise, seed)

  // Once their average is out, these reach almost a quarter of a tick.
  for edit channel in rig.channels {
    channel.skew = if rig.rng.chance(0.5) { 0.124 } else { -0.124 }
  }

  rig
}

test "a good tone is accepted at any frequency, on any rig" (
  count: Count,
  coding: Coding,
  seed: Int,
) {
  var rig = any_rig(Format { bits: 12 + seed.floor_mod(5), coding }, count, 0.5, seed)
  frequency = 0.02 + 0.38 * rig.rng.float()

  // README.md says to keep clear of these, where a converter sees four places on the sine or fewer.
  cycles = frequency * F64(count)
  if [3.0, 4.0].any(places => (cycles - (cycles * places).round() / places).abs() < 0.002) {
    return
  }

  calibration = rig.measured_on(1000, frequency, 0.88 * F64(rig.format.max_code()))
  expect_true_skews(rig, calibration)
}

test "a good tone is accepted at the ends of the advised range, with the largest skews" {
  var rig = large_rig([0.24, -0.24, -0.24, 0.24, 0.24, -0.24, 0.24, -0.24])
  calibration = rig.measured_on(1000, each(0.02, 0.1, 0.2, 0.1252, 0.2498, 0.4), 1800.0)
  expect_true_skews(rig, calibration)
}

test "a poor tone gives the truth or a refusal" (format: Format, count: Count, seed: Int) {
  var rig = any_rig(format, count, [0.0, 0.2, 0.5, 5.0][seed.floor_mod(4)], seed)
  for edit channel in rig.channels {
    channel.bow = [-0.5, 0.0, 0.5][rig.rng.below(3)]
    channel.delay = rig.rng.below([5, 300, 100_000][(seed / 4).floor_mod(3)])
  }

  // It's at or near a frequency at which each converter sees just a few places on the sine.
  steps = count * rig.rng.between(1, 12)
  fraction = F64(rig.rng.between(1, max(steps * 2 / 5, 1))) / F64(steps)
  slip = [0.0, 1e-6, 1e-4, 1e-2][rig.rng.below(4)] * rig.rng.normal()
  frequency = (fraction + slip).clamp(0.02, 0.4)
  amplitude = [0.02, 0.3, 0.9][rig.rng.below(3)] * F64(format.max_code())
  rounds = [1, 32, 100, 700][rig.rng.below(4)]
  calibration = rig.measured_on(rounds, frequency, amplitude) catch refusal {
    expect refusal is :poor_tone | :clipped(_)
    return
  }

  expect_true_skews(rig, calibration)
}

test "converters may end at different numbers, or be delayed past each other's recordings" {
  var rig = large_rig()
  rig.channels[4].delay = each(3, 1200)
  var recordings = rig.usual_tone()
  for converter in 0..4 { recordings[converter].truncate(300 + 150 * converter) }
  expect_true_skews(rig, rig.measured(recordings))
}

test "a delay that's too long for the frequency to bridge leaves the skews in doubt" {
  var rig = large_rig()
  recordings = rig.usual_tone()
  var calibration = rig.true_calibration()
  calibration.order[2].delay = each(1_000_000, 1 << 56)
  expect stagger.measure_skews(calibration, as_buffers(recordings)) fails :poor_tone
}

test "an error in a converter's gain or zero doesn't pass for a skew" {
  var rig = large_rig()
  calibration = rig.true_calibration()
  (rig.channels[2].gain, rig.channels[5].zero) = (1.015, 30.0)
  recordings = rig.record_tone(1000, 0.02, 1800.0)
  expect_true_skews(large_rig(), stagger.measure_skews(calibration, as_buffers(recordings)))
}

test "a faint tone is accepted if it's long enough" {
  var rig = large_rig()
  calibration = rig.measured_on(20_000, 0.3037, 20.0)
  expect_true_skews(rig, calibration)
}

type Flaw = noise | flat | swells | glides | jumps | stops | square | hum | second_tone

fn flawed(flaw: Flaw, time: F64, length: F64) -> F64 {
  (tone, progress) = (1800.0 * sine(0.1037, time), time / length)
  match flaw {
    :noise => 0.0
    :flat => 700.0
    :swells => tone * (0.8 + 0.2 * progress)
    :glides => 1800.0 * sine(0.1037 + 0.2 * progress / length, time)
    :jumps => if progress < 0.5 { tone } else { 1800.0 * sine(0.1037, time + 0.2) }
    :stops => if progress < 0.8 { tone } else { 0.0 }
    :square => 1800.0 * tone.sign()
    :hum => tone + 60.0 * sine(3.0, progress)
    :second_tone => tone + 60.0 * sine(0.1571, time)
  }
}

test "whatever isn't one steady tone is refused, even where no skew could be in doubt" {
  (flaw, count, rounds) = (each(Flaw.all), each(1, 2, 8), each(100, 3000))
  var rig = Rig(twelve_bits, count, if flaw is :flat { 0.0 } else { 0.5 }, 1)
  expect rig.measured_by(rounds, time => flawed(flaw, time, F64(rounds * count))) fails :poor_tone
}

test "a second tone is refused where the converters see it as the first, or as a constant" {
  var rig = large_rig()
  other = each(0.125 + 0.1037, 0.25 - 0.1037, 0.125, 0.25)
  expect rig.measured_by(
    1000,
    time => 1800.0 * sine(0.1037, time) + 100.0 * sine(other, time + 1.0),
  ) fails :poor_tone
}

test "a single converter's skew is zero, whatever it was" {
  var rig = Rig(Format { bits: each(8, 12) }, 1, 0.5, 1)
  var calibration = rig.true_calibration()
  calibration.order[0].skew = 0.2
  recordings = rig.record_tone(200, each(0.02, 0.4), 100.0)
  expect stagger.measure_skews(calibration, as_buffers(recordings)) == rig.true_calibration()
}

// Compares a shot's good samples with the tone itself, at their even ticks.
fn Rig.effective_bits(edit self, calibration: Calibration, frequency: F64) -> F64 {
  shot = @record(1000, time => 1800.0 / 2047.0 * sine(frequency, time + 0.3))
  var combiner = Combiner(calibration), errors = List<F64>()
  stream = combiner.combine(1000, as_buffers(shot))
  for tick, sample in (stream + combiner.finish())[calibration.latency() * 8..] {
    if sample.mark() is :good and sample.level() is some(level) {
      errors.push(F64(level) / F64(levels_per_code) - 1800.0 * sine(frequency, F64(tick) + 0.3))
    }
  }

  expect errors.size > 7900
  (1800.0 / (3.0 * errors.sum(error => error * error) / F64(errors.size)).sqrt()).log2()
}

test "measured skews win back the effective bits" {
  var rig = large_rig()
  calibration = rig.measured_on(1000, 0.1037, 1800.0)
  (frequency, least, without) = each((0.01, 10.5, 7.5), (0.1, 10.5, 4.2), (0.2, 9.5, 3.2))
  expect rig.effective_bits(calibration, frequency) >= least
  expect (rig.effective_bits(rig.true_calibration(), frequency) - without).abs() < 0.1
}

test "README.md's effective bits hold, whichever converters are 0.1 tick early or late" {
  set_time_limit(120s)
  var rig = large_rig(), calibration = rig.true_calibration()
  pattern = each(0..256)
  for edit channel in rig.channels {
    skew: ClockSkew = if ((pattern >> channel.slot) & 1) == 1 { 0.1 } else { -0.1 }
    channel.skew = F64(skew)
    calibration.order[channel.slot].skew = skew
  }

  for (frequency, least) in [
    (0.1, 10.7),
    (0.15, 10.7),
    (0.2, 9.7),
    (0.25, 7.3),
    (0.3, 5.4),
    (0.4, 2.8),
  ] {
    expect rig.effective_bits(calibration, frequency) >= least
  }
}

test "a ramp and then a tone calibrate a rig that's mismatched in every way" (
  count: Count,
  seed: Int,
) {
  var rig = Rig(twelve_bits, count, 0.5, seed)
  for edit channel in rig.channels { channel.skew *= 5.0 }
  ramped = calibrate(twelve_bits, rig.record_ramp(10 * count))
  expect ramped.order.all(turn => turn.skew == 0)
  tone = rig.usual_tone()
  calibration = stagger.measure_skews(ramped, as_buffers(tone))
  expect_true_skews(rig, calibration, ramped)
}
