// The plain, sample-by-sample version of the combiner. It takes a whole shot at once, reads it a
// bit at a time, and calls none of the package's functions but the one that gives the weights.
//
// Its claims tie it to the model that the package is proved against, so each checks the other.

part proofs/plain

import stagger { Buffer, Calibration, Format, Mark, Sample, Turn }
import ../src/model {
  aligned_at, lag_of, nine_around, weights_of, byte_at, code_at_bit, code_in, has_sample, sample_at,
  stream_at,
}
import ../src/weights { weights_for }

pub data Reading { mark: Mark, level: i32? }

const missing = Reading { mark: :hole, level: none }

pub fn combine(calibration: Calibration, rounds: Size, buffers: [Buffer]) -> List<Reading> {
  claim result.size == rounds * calibration.order.size
  claim every at in 0..result.size {
    is_reading_of(result[at], stream_at(calibration, buffers, at))
  }

  stream = aligned(calibration, rounds, buffers)
  if calibration.order.all(turn => turn.skew == 0) { return stream }

  count = calibration.order.size
  lag = (count + 3) / count * count
  var moved = List<Reading>()
  for at in 0..stream.size {
    invariant moved.size == at and every done in 0..at {
      is_reading_of(moved[done], stream_at(calibration, buffers, done))
    }

    spec samples = nine_around(calibration, buffers, at)
    prove lag == lag_of(calibration) and lag >= 4
    nine = List.filled_by(9, tap => stream.get(at - lag - 4 + tap) else missing)
    weights = weights_for(calibration, at % count)
    prove identical(weights, weights_of(calibration, at))
    prove every tap in 0..9 { is_reading_of(nine[tap], samples[tap]) }
    moved.push(retimed(weights, nine, proof_only(samples)))
  }

  moved
}

// The middle one of nine readings, at its even tick.
fn retimed(weights: [F32; 9], nine: [Reading], samples: ProofOnly<[Sample]>) -> Reading {
  require nine.size == 9
  proved require samples.size == 9, every tap in 0..9 { is_reading_of(nine[tap], samples[tap]) }

  claim is_reading_of(result, model.retimed(weights, samples))

  own = nine[4]
  if own.mark is :hole | :clipped { return own }
  untimed = Reading { mark: :untimed, level: own.level }
  if nine.any(it => it.mark is :hole | :clipped) { return untimed }

  var change = F32(0.0)
  for tap in 0..9 {
    difference = F32(level_of(nine[tap])) - F32(level_of(own))
    if tap != 4 { change = weights[tap].mul_add(difference, change) }
  }

  prove identical(change, model.change_of(weights, samples))
  level = Int(level_of(own)) + (change.round_half_even().to_int() else return untimed)
  if level.abs() > 65_535 * 16 { untimed } else { Reading { mark: :good, level: i32(level) } }
}

fn level_of(reading: Reading) -> i32 { reading.level else panic("only a hole has no level") }

// The stream as it is without skews.
fn aligned(calibration: Calibration, rounds: Size, buffers: [Buffer]) -> List<Reading> {
  claim result.size == rounds * calibration.order.size
  claim every at in 0..result.size {
    is_reading_of(result[at], aligned_at(calibration, buffers, at))
  }

  longest_delay = calibration.order.map(turn => turn.delay).max() else panic("no converters")
  var stream = List<Reading>()
  for round in -longest_delay..rounds - longest_delay {
    for slot, turn in calibration.order {
      invariant stream.size == (round + longest_delay) * calibration.order.size + slot
      invariant every at in 0..stream.size {
        is_reading_of(stream[at], aligned_at(calibration, buffers, at))
      }

      stream.push(reading(calibration.format, turn, round + turn.delay, buffers))
    }
  }

  stream
}

fn reading(format: Format, turn: Turn, number: Int, buffers: [Buffer]) -> Reading {
  spec found = buffers.find_where(buffer => has_sample(format, buffer, turn.converter, number))

  claim if found is some(index) {
    is_reading_of(
      result,
      sample_at(format, turn.correction, buffers[index].bytes, number - buffers[index].first),
    )
  } else {
    is_reading_of(result, stagger.hole)
  }

  for index, buffer in buffers {
    invariant every earlier in 0..index {
      not has_sample(format, buffers[earlier], turn.converter, number)
    }

    proof quotient_bound(buffer.bytes.size * 8, format.bits, number - buffer.first + 1)
    if buffer.converter != turn.converter { continue }
    code = code_at(format, buffer.bytes, number - buffer.first) else continue
    half_range = 1 << (format.bits - 1)
    mark: Mark = if code == -half_range or code == half_range - 1 { :clipped } else { :good }
    scaled = code * turn.correction.gain + turn.correction.offset
    return Reading { mark, level: i32((scaled * 16 + 16_384).floor_div(32_768)) }
  }

  missing
}

fn code_at(format: Format, bytes: [u8], index: Int) -> Int? {
  claim (result is not none) == (0 <= index and (index + 1) * format.bits <= 8 * bytes.size)
  claim if result is some(code) { code == code_at_bit(format, bytes, index * format.bits) }

  if index < 0 { return none }
  spec (first, shift) = (index * format.bits / 8, index * format.bits % 8)
  spec three = (byte_at(bytes, first), byte_at(bytes, first + 1), byte_at(bytes, first + 2))
  var unsigned = 0
  for bit in 0..format.bits {
    invariant unsigned == low_bits(three, shift, bit)

    at = index * format.bits + bit
    byte = try bytes.get(at / 8)
    proof adds_one_bit(three, shift, bit, byte)
    unsigned += Int((byte >> (at % 8)) & 1) << bit
  }

  proof has_all_bits(format, three, shift)
  range = 1 << format.bits
  match format.coding {
    :twos_complement => if unsigned < range / 2 { unsigned } else { unsigned - range }
    :offset_binary => unsigned - range / 2
  }
}

// One average for each whole group of a shot's readings.
pub fn averages(stream: [Reading], group_size: Size) -> List<Reading> {
  List.filled_by(stream.size / group_size, k => average(stream[k * group_size..][..group_size]))
}

fn average(group: [Reading]) -> Reading {
  if group.any(it => it.mark is :hole) { return missing }

  var mark: Mark = :good
  if group.any(it => it.mark is :untimed) { mark = :untimed }
  if group.any(it => it.mark is :clipped) { mark = :clipped }

  // An F64 holds the sum exactly, and only gives a half if the mean is one.
  mean = F64(group.sum(it => Int(level_of(it)))) / F64(group.size)
  Reading { mark, level: i32(mean.round_half_even().to_int() else panic("a group is never empty")) }
}
