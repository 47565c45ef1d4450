// Checks the buffers that a driver hands over together.

import ./calibration { ConverterCount, max_converters }
import ./model { are_in_order, end_of, is_well_formed }
import ./packing { Buffer, Format }

// Each case holds the index of the buffer that's at fault.
pub type BlockError = unknown_converter(Int) | out_of_order(Int)

pub BlockError is Shown {
  fn text(self) -> Text {
    match self {
      :unknown_converter(index) => "buffer {index} is from a converter that wasn't calibrated"
      :out_of_order(index) => "buffer {index} starts before the end of its converter's previous one"
    }
  }
}

// Says whether the buffer that it names really has that fault.
pub spec fn BlockError.is_true_of(
  self,
  format: Format,
  converters: Int,
  buffers: [Buffer],
) -> Bool {
  match self {
    :unknown_converter(index) =>
      0 <= index < buffers.size and not (0 <= buffers[index].converter < converters)
    :out_of_order(index) => 0 <= index < buffers.size
      and any earlier in 0..index { not are_in_order(format, buffers[earlier], buffers[index]) }
  }
}

pub fn check_buffers(format: Format, converters: ConverterCount, buffers: [Buffer])
    fails BlockError {
  claim succeeds == is_well_formed(format, converters, buffers)
  claim if fails error { error.is_true_of(format, converters, buffers) }
  claim never panics

  var ends = [0; max_converters]
  for index, buffer in buffers {
    invariant every earlier in 0..index {
      is_empty(format, buffers[earlier])
        or end_of(format, buffers[earlier]) <= ends[buffers[earlier].converter]
    }

    invariant every converter in 0..max_converters {
      ends[converter] == 0 or any earlier in 0..index {
        buffers[earlier].converter == converter
          and not is_empty(format, buffers[earlier])
          and end_of(format, buffers[earlier]) == ends[converter]
      }
    }

    if not (0 <= buffer.converter < converters) { fail :unknown_converter(index) }
    count = format.count(buffer.bytes)

    // A stalled converter may hand over an empty buffer with a stale number, which does no harm.
    if count == 0 { continue }

    // Two buffers could otherwise disagree about one sample.
    if buffer.first < ends[buffer.converter] { fail :out_of_order(index) }
    ends[buffer.converter] = buffer.first + count
  }
}

spec fn is_empty(format: Format, buffer: Buffer) -> Bool { end_of(format, buffer) == buffer.first }
