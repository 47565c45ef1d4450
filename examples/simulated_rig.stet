// Converters that stand in for hardware, in the demo and the tests.

import math { tau }
import random { Rng }
import stagger { Buffer, Calibration, Correction, Format, Turn, unity }

pub data Channel {
  slot: Size,
  delay: Size,
  // In ticks.
  skew: F64,
  gain: F64,
  // In codes.
  zero: F64,
  // Its nonlinearity. It reads this many codes high at mid-scale, and as many low at the ends.
  bow: F64 = 0.0,
}

pub data Rig {
  format: Format,
  channels: List<Channel>,
  // Its standard deviation, in codes.
  noise: F64,
  rng: Rng,
}

// A rig with a random firing order and delays. Gains are off by up to 3%, and zeros by up to 1%.
pub fn Rig.new(format: Format, count: Size, noise: F64, seed: Int) -> Rig {
  var rng = random.new(seed)
  var channels = List.filled_by(count, slot => Channel {
    slot,
    delay: if slot == count - 1 { 0 } else { rng.below(5) },
    skew: off_by(edit rng, 0.02),
    gain: 1.0 + off_by(edit rng, 0.03),
    zero: off_by(edit rng, 0.01) * F64(format.max_code()),
  })

  rng.shuffle(edit channels)
  Rig { format, channels, noise, rng }
}

fn off_by(edit rng: Rng, limit: F64) -> F64 { limit * (2.0 * rng.float() - 1.0) }

// Returns each converter's packed buffer. `signal` takes a time in ticks, and is 1 at full scale.
pub fn Rig.record(edit self, rounds: Size, signal: fn(F64) -> F64) -> List<List<u8>> {
  @record_each(rounds, (_, time) => signal(time))
}

// Does the same with a signal for each converter, whose number comes first.
fn Rig.record_each(edit self, rounds: Size, signal: fn(Int, F64) -> F64) -> List<List<u8>> {
  var recordings = List<List<u8>>()
  for converter, channel in @channels {
    var codes = List<i16>()
    for number in 0..rounds {
      time = F64((number - channel.delay) * @channels.size + channel.slot) + channel.skew
      input = signal(converter, time)
      error = channel.zero + channel.bow * (1.0 - 2.0 * input * input) + @noise * @rng.normal()
      reading = input * F64(@format.max_code()) * channel.gain + error
      codes.push(i16(reading.round().to_int_clamped(@format.min_code(), @format.max_code())))
    }

    recordings.push(@format.pack(codes))
  }

  recordings
}

// Records a ramp that takes `ticks`, with a long rest on each side.
pub fn Rig.record_ramp(edit self, ticks: Size, from: F64 = -0.8, to: F64 = 0.8) -> List<List<u8>> {
  @record_shapes(ticks, (_, progress) => from + (to - from) * progress.clamp(0.0, 1.0))
}

// Records a ramp that may look different to each converter. `shape` takes the converter's number,
// and a time that's 0 where the ramp starts and 1 where it ends.
pub fn Rig.record_shapes(edit self, ticks: Size, shape: fn(Int, F64) -> F64) -> List<List<u8>> {
  rounds = ticks / @channels.size
  rest = 200 + rounds / 4
  start = F64(rest * @channels.size) + @rng.float()
  @record_each(rounds + 2 * rest, (converter, time) => {
    shape(converter, (time - start) / F64(ticks))
  })
}

// Records a sine. Its frequency is a share of the combined rate, and its amplitude is in codes.
pub fn Rig.record_tone(edit self, rounds: Size, frequency: F64, amplitude: F64) -> List<List<u8>> {
  (height, phase) = (amplitude / F64(@format.max_code()), tau * @rng.float())
  @record(rounds, time => height * (tau * frequency * time + phase).sin())
}

// The order, delays and corrections that a perfect ramp would give.
pub fn Rig.true_calibration(self) -> Calibration {
  var order = List.filled(@channels.size, Turn { converter: 0 })
  for converter, channel in @channels {
    gain = F64(unity) / channel.gain
    correction = Correction { gain: nearest(gain), offset: nearest(-channel.zero * gain) }
    order[channel.slot] = Turn { converter, delay: channel.delay, correction }
  }

  Calibration { format: @format, order }
}

fn nearest(value: F64) -> i32 { i32(value.round().to_int() else panic("it isn't a number")) }

// Delivers each converter's recording whole, in one buffer.
pub fn as_buffers(recordings: [List<u8>]) -> List<Buffer> {
  var buffers = List<Buffer>()
  for converter, bytes in recordings { buffers.push(Buffer { converter, first: 0, bytes }) }
  buffers
}
