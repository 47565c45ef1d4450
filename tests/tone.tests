// Measuring skews from a tone, on simulated rigs whose true skews are known.

import math { tau }
import random
import stagger { Buffer, Calibration, Combiner, Format, Turn, levels_per_code }
import ../examples/simulated_rig { Channel, Rig, as_buffers }

const twelve_bits = Format { bits: 12 }

// These are in firing order.
const large_skews = [0.1, -0.1, 0.05, -0.05, 0.08, -0.02, -0.09, 0.03]

fn large_rig(skews: [F64; 8] = large_skews, seed: Int = 1) -> Rig {
  (order, delays) = ([3, 0, 6, 1, 7, 4, 2, 5], [2, 0, 5, 1, 0, 3, 1, 0])
  channels = List.filled_by(8, converter => {
    slot = order.find(converter) else never
    Channel { slot, delay: delays[slot], skew: skews[slot], gain: 1.0, zero: 0.0 }
  })

  Rig { format: twelve_bits, channels, noise: 0.5, rng: random.new(seed) }
}

fn Rig.usual_tone(edit self) -> List<List<u8>> { @record_tone(1000, 0.1037, 1800.0) }

fn Rig.measured(self, recordings: [List<u8>]) -> Calibration {
  stagger.measure_skews(@true_calibration(), as_buffers(recordings))
}

fn Rig.measured_on(edit self, rounds: Size, frequency: F64, amplitude: F64) -> Calibration {
  recordings = @record_tone(rounds, frequency, amplitude)
  @measured(recordings)
}

// The signal is in codes.
fn Rig.measured_by(edit self, rounds: Size, signal: fn(F64) -> F64) -> Calibration {
  scale = F64(@format.max_code())
  recordings = @record(rounds, time => signal(time) / scale)
  @measured(recordings)
}

fn sine(frequency: F64, time: F64) -> F64 { (tau * frequency * time).sin() }

fn Rig.expect_true_skews(self, calibration: Calibration) {
  average = @channels.sum(channel => channel.skew) / F64(@channels.size)
  for channel in @channels {
    expect (F64(calibration.order[channel.slot].skew) - (channel.skew - average)).abs() <= 0.001
  }

  expect calibration.order.sum(turn => turn.skew.units) == 0
  expect calibration.format == @format
  expect calibration.order.map(turn => Turn { ..turn, skew: 0 }) == @true_calibration().order
}

test "a tone gives the true skews, however late the converters all are" {
  var rig = large_rig(seed: each(1..=5))
  later = each(0.0, 0.04)
  for edit channel in rig.channels { channel.skew += later }
  calibration = rig.measured_on(1000, 0.1037, 1800.0)
  rig.expect_true_skews(calibration)
  expect calibration.latency() == 6
}

test "earlier skews play no part, and nor does the cutting of the buffers" {
  var rig = large_rig()
  recordings = rig.usual_tone()
  calibration = rig.measured(recordings)
  expect stagger.measure_skews(calibration, as_buffers(recordings)) == calibration

  var pieces = List<(Int, Size, List<u8>)>()
  for first in 0..1000 by 7 {
    var converters = List.filled_by(8, converter => converter)
    rig.rng.shuffle(edit converters)
    for converter in converters {
      pieces.push((converter, first, repacked(recordings[converter], first, min(first + 7, 1000))))
    }
  }

  var buffers = List<Buffer>()
  for (converter, first, bytes) in pieces { buffers.push(Buffer { converter, first, bytes }) }
  expect stagger.measure_skews(rig.true_calibration(), buffers) == calibration
}

fn repacked(bytes: [u8], first: Size, end: Size) -> List<u8> {
  twelve_bits.pack(List.filled_by(end - first, index => twelve_bits.code_at(bytes, first + index)))
}

test "a hidden, missing, doubled or faint tone is refused" {
  var rig = large_rig(seed: each(1..=5))
  expect rig.measured_on(1000, 0.125, 1800.0) fails :poor_tone
  expect rig.measured_on(1000, 0.1037, 0.0) fails :poor_tone
  expect rig.measured_by(
    1000,
    time => 900.0 * (sine(0.1037, time) + sine(0.1571, time)),
  ) fails :poor_tone
  expect rig.measured_on(40, 0.1037, 20.0) fails :poor_tone
}

test "a bad buffer comes before a gap, and that before a clipped code" {
  var rig = large_rig()
  recordings = rig.record_tone(1000, 0.1037, 2100.0)
  expect rig.measured(recordings) fails :clipped(0)

  (before, after) = (repacked(recordings[6], 0, 500), repacked(recordings[6], 501, 1000))
  var buffers = as_buffers(recordings)
  buffers[6] = Buffer { converter: 6, first: 0, bytes: before }
  buffers.push(Buffer { converter: 6, first: 501, bytes: after })
  calibration = rig.true_calibration()
  expect stagger.measure_skews(calibration, buffers) fails :missing_sample(6, 500)
  expect stagger.measure_skews(calibration, buffers + [buffers[0]]) fails :out_of_order(9)
  stranger = Buffer { converter: 8, first: 0, bytes: [] }
  expect stagger.measure_skews(calibration, buffers + [stranger]) fails :unknown_converter(9)
}

test "one clipped code is enough, and comes before a poor tone" {
  var recordings = List.filled(8, twelve_bits.pack([0, 0]))
  recordings[3] = twelve_bits.pack([0, 2047])
  recordings[2] = twelve_bits.pack([-2048, 0])
  expect large_rig().measured(recordings) fails :clipped(2)
}

test "a skew of a quarter of a tick or more is refused, if the tone is good" {
  var rig = large_rig([0.0, 0.0, 0.0, 0.0, each(0.4, -0.4, 0.29, 1.0, 3.0), 0.0, 0.0, 0.0])
  expect rig.measured_on(1000, 0.1037, 1800.0) fails :too_skewed(7)
  expect rig.measured_on(40, 0.1037, 20.0) fails :poor_tone
}

test "the converter that's furthest out is named, though an earlier one is out too" {
  var rig = large_rig([0.0, 0.3, 0.0, 0.0, 0.0, -0.35, 0.0, 0.05])
  expect rig.measured_on(1000, 0.1037, 1800.0) fails :too_skewed(4)
}
