// Puts a converter's recording of the ramp together, from the buffers that it came in.

import ./calibration { Converter, ConverterCount }
import ./delivery { check_buffers }
import ./packing { Buffer, Format }
import ./refusal { Refusal }

// Refuses the buffers unless each converter's samples run from number 0, with none missing.
pub fn check_recordings(format: Format, converters: ConverterCount, buffers: [Buffer])
    fails Refusal {
  check_buffers(format, converters, buffers) catch error {
    match error {
      :unknown_converter(index) => fail Refusal.unknown_converter(index)
      :out_of_order(index) => fail Refusal.out_of_order(index)
    }
  }

  for converter in 0..converters {
    if first_missing(format, buffers, converter) is some(number) {
      fail :missing_sample(converter, number)
    }
  }
}

// A lost sample would move the later ones forward, which looks just like a shorter delay.
fn first_missing(format: Format, buffers: [Buffer], converter: Converter) -> Int? {
  var next = 0
  for buffer in buffers {
    count = format.count(buffer.bytes)
    if buffer.converter != converter or count == 0 { continue }
    if buffer.first > next { return next }
    next = buffer.first + count
  }

  if next == 0 { 0 } else { none }
}

// Each buffer is unpacked by itself, since its last byte may end in padding.
pub fn recorded_codes(format: Format, buffers: [Buffer], converter: Converter) -> List<i16> {
  var codes = List<i16>()
  for buffer in buffers {
    if buffer.converter != converter { continue }
    for index in 0..format.count(buffer.bytes) { codes.push(format.code_at(buffer.bytes, index)) }
  }

  codes
}
