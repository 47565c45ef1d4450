// Why a recording has just the samples that arrived, each at its own number.

part of recording

// Says whether, of a converter's samples, the buffers before `index` have just those before `next`.
spec fn has_reached(
  format: Format,
  buffers: [Buffer],
  index: Int,
  converter: Int,
  next: Int,
) -> Bool {
  require 0 <= index <= buffers.size

  next >= 0
    and (every number in 0..next { has_arrived(format, buffers, converter, number) })
    and (every earlier in 0..index {
      not has_sample(format, buffers[earlier], converter, buffers[earlier].first)
        or end_of(format, buffers[earlier]) <= next
    })
    and every later in index..buffers.size {
      not has_sample(format, buffers[later], converter, buffers[later].first)
        or next <= buffers[later].first
    }
}

// Says whether `codes` has each of a converter's samples at its own number, and nothing else.
spec fn is_recording(format: Format, buffers: [Buffer], converter: Int, codes: [i16]) -> Bool {
  (every number in 0..codes.size { has_arrived(format, buffers, converter, number) })
    and every buffer in buffers { is_in_place(format, buffer, converter, codes) }
}

spec fn is_in_place(format: Format, buffer: Buffer, converter: Int, codes: [i16]) -> Bool {
  buffer.converter != converter or every number in buffer.first..end_of(format, buffer) {
    number < codes.size and codes[number] == code_of(format, buffer, number)
  }
}

// The same samples make the same recording, however they're cut.
pub proof fn same_codes(
  format: Format,
  a: [Buffer],
  b: [Buffer],
  converter: Int,
  x: [i16],
  y: [i16],
) {
  require is_within(format, a, b), is_within(format, b, a)
  require is_recording(format, a, converter, x), is_recording(format, b, converter, y)

  claim x == y
}
