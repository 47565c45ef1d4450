// The plain, sample-by-sample version of the combiner. It takes a whole shot at once, reads it a
// bit at a time, and calls none of the package's functions.
//
// Its claims tie it to the model that the package is proved against, so each checks the other.

part proofs/plain

import stagger { Buffer, Calibration, Format, Mark, Sample, Turn }
import ../src/model { byte_at, code_at_bit, code_in, has_sample, sample_at, stream_at }

pub data Reading { mark: Mark, level: i32? }

pub fn combine(calibration: Calibration, rounds: Size, buffers: [Buffer]) -> List<Reading> {
  claim result.size == rounds * calibration.order.size
  claim every at in 0..result.size {
    is_reading_of(result[at], stream_at(calibration, buffers, at))
  }

  longest_delay = calibration.order.map(turn => turn.delay).max() else panic("no converters")
  var stream = List<Reading>()
  for round in -longest_delay..rounds - longest_delay {
    for slot, turn in calibration.order {
      invariant stream.size == (round + longest_delay) * calibration.order.size + slot
      invariant every at in 0..stream.size {
        is_reading_of(stream[at], stream_at(calibration, buffers, at))
      }

      stream.push(reading(calibration.format, turn, round + turn.delay, buffers))
    }
  }

  stream
}

fn reading(format: Format, turn: Turn, number: Int, buffers: [Buffer]) -> Reading {
  spec found = buffers.find_where(buffer => has_sample(format, buffer, turn.converter, number))

  claim if found is some(index) {
    is_reading_of(
      result,
      sample_at(format, turn.correction, buffers[index].bytes, number - buffers[index].first),
    )
  } else {
    is_reading_of(result, stagger.hole)
  }

  for index, buffer in buffers {
    invariant every earlier in 0..index {
      not has_sample(format, buffers[earlier], turn.converter, number)
    }

    proof quotient_bound(buffer.bytes.size * 8, format.bits, number - buffer.first + 1)
    if buffer.converter != turn.converter { continue }
    code = code_at(format, buffer.bytes, number - buffer.first) else continue
    half_range = 1 << (format.bits - 1)
    mark: Mark = if code == -half_range or code == half_range - 1 { :clipped } else { :good }
    scaled = code * turn.correction.gain + turn.correction.offset
    return Reading { mark, level: i32((scaled * 16 + 16_384).floor_div(32_768)) }
  }

  Reading { mark: :hole, level: none }
}

fn code_at(format: Format, bytes: [u8], index: Int) -> Int? {
  claim (result is not none) == (0 <= index and (index + 1) * format.bits <= 8 * bytes.size)
  claim if result is some(code) { code == code_at_bit(format, bytes, index * format.bits) }

  if index < 0 { return none }
  spec (first, shift) = (index * format.bits / 8, index * format.bits % 8)
  spec three = (byte_at(bytes, first), byte_at(bytes, first + 1), byte_at(bytes, first + 2))
  var unsigned = 0
  for bit in 0..format.bits {
    invariant unsigned == low_bits(three, shift, bit)

    at = index * format.bits + bit
    byte = try bytes.get(at / 8)
    proof adds_one_bit(three, shift, bit, byte)
    unsigned += Int((byte >> (at % 8)) & 1) << bit
  }

  proof has_all_bits(format, three, shift)
  range = 1 << format.bits
  match format.coding {
    :twos_complement => if unsigned < range / 2 { unsigned } else { unsigned - range }
    :offset_binary => unsigned - range / 2
  }
}
