// Puts a converter's recording of the ramp together, from the buffers that it came in.

import ./calibration { Converter, ConverterCount, max_converters }
import ./delivery { BlockError, check_buffers }
import ./model { end_of, has_sample, is_well_formed }
import ./packing { Buffer, Format }
import ./refusal { Refusal }

pub spec fn has_arrived(format: Format, buffers: [Buffer], converter: Int, number: Int) -> Bool {
  any buffer in buffers { has_sample(format, buffer, converter, number) }
}

// A sample is missing if it didn't arrive, and it's number 0 or a later one did.
pub spec fn is_missing(format: Format, buffers: [Buffer], converter: Int, number: Int) -> Bool {
  number >= 0
    and not has_arrived(format, buffers, converter, number)
    and (number == 0 or any buffer in buffers {
      buffer.first > number and has_sample(format, buffer, converter, buffer.first)
    })
}

pub spec fn is_whole(format: Format, buffers: [Buffer], converter: Int) -> Bool {
  every number: Int { not is_missing(format, buffers, converter, number) }
}

// Says whether this is the first number that a converter is missing.
spec fn is_first_missing(format: Format, buffers: [Buffer], converter: Int, number: Int) -> Bool {
  is_missing(format, buffers, converter, number)
    and every earlier in 0..number { has_arrived(format, buffers, converter, earlier) }
}

// Says whether the buffers hold a whole recording from each of a rig's converters, and no more.
pub spec fn is_complete(format: Format, converters: Int, buffers: [Buffer]) -> Bool {
  1 <= converters <= max_converters
    and is_well_formed(format, converters, buffers)
    and every converter in 0..converters { is_whole(format, buffers, converter) }
}

// Says whether the buffers have the fault that a refusal names, and none that comes before it.
pub spec fn is_due(refusal: Refusal, format: Format, converters: Int, buffers: [Buffer]) -> Bool {
  if not (1 <= converters <= max_converters) { return refusal is :converter_count }
  match refusal {
    :converter_count => false
    :unknown_converter(index) =>
      BlockError.unknown_converter(index).is_true_of(format, converters, buffers)
    :out_of_order(index) => BlockError.out_of_order(index).is_true_of(format, converters, buffers)
    :missing_sample(converter, number) => is_well_formed(format, converters, buffers)
      and 0 <= converter < converters
      and is_first_missing(format, buffers, converter, number)
      and every lower in 0..converter { is_whole(format, buffers, lower) }
    else => is_complete(format, converters, buffers)
  }
}

// Refuses the buffers unless each converter's samples run from number 0, with none missing.
pub fn check_recordings(format: Format, converters: ConverterCount, buffers: [Buffer])
    fails Refusal {
  claim succeeds == is_complete(format, converters, buffers)
  claim if fails refusal { is_due(refusal, format, converters, buffers) }

  check_buffers(format, converters, buffers) catch error {
    match error {
      :unknown_converter(index) => fail Refusal.unknown_converter(index)
      :out_of_order(index) => fail Refusal.out_of_order(index)
    }
  }

  for converter in 0..converters {
    invariant every lower in 0..converter { is_whole(format, buffers, lower) }

    if first_missing(format, buffers, converter) is some(number) {
      fail :missing_sample(converter, number)
    }
  }
}

// A lost sample would move the later ones forward, which looks just like a shorter delay.
fn first_missing(format: Format, buffers: [Buffer], converter: Converter) -> Int? {
  proved require is_well_formed(format, max_converters, buffers)

  claim if result is some(number) {
    is_first_missing(format, buffers, converter, number)
  } else {
    is_whole(format, buffers, converter)
  }

  var next = 0
  for index, buffer in buffers {
    invariant has_reached(format, buffers, index, converter, next)

    count = format.count(buffer.bytes)
    if buffer.converter != converter or count == 0 { continue }
    if buffer.first > next { return next }
    next = buffer.first + count
  }

  if next == 0 { 0 } else { none }
}

// Each buffer is unpacked by itself, since its last byte may end in padding.
pub fn recorded_codes(format: Format, buffers: [Buffer], converter: Converter) -> List<i16> {
  var codes = List<i16>()
  for buffer in buffers {
    if buffer.converter != converter { continue }
    for index in 0..format.count(buffer.bytes) { codes.push(format.code_at(buffer.bytes, index)) }
  }

  codes
}

// Says whether, of a converter's samples, the buffers before `index` have just those before `next`.
spec fn has_reached(
  format: Format,
  buffers: [Buffer],
  index: Int,
  converter: Int,
  next: Int,
) -> Bool {
  require 0 <= index <= buffers.size

  next >= 0
    and (every number in 0..next { has_arrived(format, buffers, converter, number) })
    and (every earlier in 0..index {
      not has_sample(format, buffers[earlier], converter, buffers[earlier].first)
        or end_of(format, buffers[earlier]) <= next
    })
    and every later in index..buffers.size {
      not has_sample(format, buffers[later], converter, buffers[later].first)
        or next <= buffers[later].first
    }
}
