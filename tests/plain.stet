// The plain, sample-by-sample version of the combiner. It takes a whole shot at once, reads it a
// bit at a time, and calls none of the package's functions.

import stagger { Buffer, Calibration, Format, Mark, Turn }

pub data Reading { mark: Mark, level: i32? }

pub fn combine(calibration: Calibration, rounds: Size, buffers: [Buffer]) -> List<Reading> {
  longest_delay = calibration.order.map(turn => turn.delay).max() else panic("no converters")
  var stream = List<Reading>()
  for round in -longest_delay..rounds - longest_delay {
    for turn in calibration.order {
      stream.push(reading(calibration.format, turn, round + turn.delay, buffers))
    }
  }

  stream
}

fn reading(format: Format, turn: Turn, number: Int, buffers: [Buffer]) -> Reading {
  for buffer in buffers {
    if buffer.converter != turn.converter { continue }
    code = code_at(format, buffer.bytes, number - buffer.first) else continue
    half_range = 1 << (format.bits - 1)
    mark: Mark = if code == -half_range or code == half_range - 1 { :clipped } else { :good }
    scaled = code * turn.correction.gain + turn.correction.offset
    return Reading { mark, level: i32((scaled * 16 + 16_384).floor_div(32_768)) }
  }

  Reading { mark: :hole, level: none }
}

fn code_at(format: Format, bytes: [u8], index: Int) -> Int? {
  if index < 0 { return none }
  var unsigned = 0
  for bit in 0..format.bits {
    at = index * format.bits + bit
    byte = try bytes.get(at / 8)
    unsigned += Int((byte >> (at % 8)) & 1) << bit
  }

  range = 1 << format.bits
  match format.coding {
    :twos_complement => if unsigned < range / 2 { unsigned } else { unsigned - range }
    :offset_binary => unsigned - range / 2
  }
}
