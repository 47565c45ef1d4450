// Puts a converter's recording of a ramp or a tone together, from the buffers that it came in.

part proofs/recording

import ./calibration { Converter, ConverterCount, max_converters }
import ./delivery { BlockError, check_buffers }
import ./model { code_at_bit, end_of, has_sample, is_well_formed }
import ./packing { Buffer, Format }
import ./refusal { Refusal }

spec fn has_arrived(format: Format, buffers: [Buffer], converter: Int, number: Int) -> Bool {
  any buffer in buffers { has_sample(format, buffer, converter, number) }
}

// A converter lacks a sample if it didn't arrive, and it's number 0 or a later one did.
spec fn lacks(format: Format, buffers: [Buffer], converter: Int, number: Int) -> Bool {
  number >= 0
    and not has_arrived(format, buffers, converter, number)
    and (number == 0 or any buffer in buffers {
      buffer.first > number and has_sample(format, buffer, converter, buffer.first)
    })
}

spec fn is_whole(format: Format, buffers: [Buffer], converter: Int) -> Bool {
  every number: Int { not lacks(format, buffers, converter, number) }
}

spec fn lacks_first(format: Format, buffers: [Buffer], converter: Int, number: Int) -> Bool {
  lacks(format, buffers, converter, number)
    and every earlier in 0..number { has_arrived(format, buffers, converter, earlier) }
}

// Says whether the buffers hold a whole recording from each of a rig's converters, and no more.
pub spec fn is_complete(format: Format, converters: Int, buffers: [Buffer]) -> Bool {
  1 <= converters <= max_converters
    and is_well_formed(format, converters, buffers)
    and every converter in 0..converters { is_whole(format, buffers, converter) }
}

// Says whether the buffers have the fault that a refusal names, and none that comes before it.
pub spec fn is_due(refusal: Refusal, format: Format, converters: Int, buffers: [Buffer]) -> Bool {
  if not (1 <= converters <= max_converters) { return refusal is :converter_count }
  match refusal {
    :converter_count => false
    :unknown_converter(index) =>
      BlockError.unknown_converter(index).is_true_of(format, converters, buffers)
    :out_of_order(index) => BlockError.out_of_order(index).is_true_of(format, converters, buffers)
    :missing_sample(converter, number) => is_well_formed(format, converters, buffers)
      and 0 <= converter < converters
      and lacks_first(format, buffers, converter, number)
      and every lower in 0..converter { is_whole(format, buffers, lower) }
    else => is_complete(format, converters, buffers)
  }
}

// The code of the sample with this number, in a buffer that has it.
spec fn code_of(format: Format, buffer: Buffer, number: Int) -> i16 {
  code_at_bit(format, buffer.bytes, (number - buffer.first) * format.bits)
}

// Says whether each of `a`'s samples is in `b` too, with the same converter, number and code.
pub spec fn is_within(format: Format, a: [Buffer], b: [Buffer]) -> Bool {
  every one in a {
    every number in one.first..end_of(format, one) {
      any other in b {
        has_sample(format, other, one.converter, number)
          and code_of(format, other, number) == code_of(format, one, number)
      }
    }
  }
}

// Refuses the buffers unless each converter's samples run from number 0, with none missing.
pub fn check_recordings(format: Format, converters: ConverterCount, buffers: [Buffer])
    fails Refusal {
  claim succeeds == is_complete(format, converters, buffers)
  claim if fails refusal { is_due(refusal, format, converters, buffers) }

  check_buffers(format, converters, buffers) catch error {
    match error {
      :unknown_converter(index) => fail Refusal.unknown_converter(index)
      :out_of_order(index) => fail Refusal.out_of_order(index)
    }
  }

  for converter in 0..converters {
    invariant every lower in 0..converter { is_whole(format, buffers, lower) }

    if first_missing(format, buffers, converter) is some(number) {
      fail :missing_sample(converter, number)
    }
  }
}

// A lost sample would move the later ones forward, which looks just like a shorter delay.
fn first_missing(format: Format, buffers: [Buffer], converter: Converter) -> Int? {
  proved require is_well_formed(format, max_converters, buffers)

  claim if result is some(number) {
    lacks_first(format, buffers, converter, number)
  } else {
    is_whole(format, buffers, converter)
  }

  var next = 0
  for buffer in buffers {
    count = format.count(buffer.bytes)
    if buffer.converter != converter or count == 0 { continue }
    if buffer.first > next { return next }
    next = buffer.first + count
  }

  if next == 0 { 0 } else { none }
}

// Each buffer is unpacked by itself, since its last byte may end in padding.
pub fn recorded_codes(format: Format, buffers: [Buffer], converter: Converter) -> List<i16> {
  proved require is_well_formed(format, max_converters, buffers),
    is_whole(format, buffers, converter)

  claim is_recording(format, buffers, converter, result)

  var codes = List<i16>()
  for index, buffer in buffers {
    // With no gaps, each buffer starts where the codes end, so each code lands at its own number.
    invariant has_reached(format, buffers, index, converter, codes.size)
    invariant every earlier in 0..index { is_in_place(format, buffers[earlier], converter, codes) }

    if buffer.converter != converter { continue }
    spec before = codes
    prove format.count(buffer.bytes) == 0 or buffer.first == codes.size by {
      prove not lacks(format, buffers, converter, codes.size)
    }

    for at in 0..format.count(buffer.bytes) {
      invariant codes.size == before.size + at
      invariant every number in 0..before.size { codes[number] == before[number] }
      invariant every number in before.size..codes.size {
        codes[number] == code_of(format, buffer, number)
      }

      codes.push(format.code_at(buffer.bytes, at))
    }
  }

  codes
}

// Each converter's codes, by its number.
pub fn all_recorded_codes(
  format: Format,
  converters: ConverterCount,
  buffers: [Buffer],
) -> List<List<i16>> {
  proved require is_complete(format, converters, buffers)

  claim result.size == converters
  claim every converter, codes in result { is_recording(format, buffers, converter, codes) }

  List.filled_by(converters, converter => recorded_codes(format, buffers, converter))
}
