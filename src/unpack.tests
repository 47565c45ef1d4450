import random
import ./packing { Coding }

fn expect_plain_result(
  format: Format,
  correction: Correction,
  bytes: [u8],
  from: Size,
  count: Size,
) {
  var out = List.filled(count, Sample(0))
  unpack(format, correction, bytes, from, edit out)
  expect out == List.filled_by(count, index => {
    code = format.code_at(bytes, from + index)
    correction.apply(code, format.is_clipped(code))
  })
}

test "every format unpacks from every alignment, with every length of tail" {
  format = Format { bits: each(8..=16), coding: each(Coding.all) }
  correction = Correction { gain: 33_001, offset: -70_003 }
  var rng = random.new(1)
  for size in 0..50 {
    bytes = rng.bytes(size)
    for from in 0..=format.count(bytes) {
      expect_plain_result(format, correction, bytes, from, format.count(bytes) - from)
    }
  }
}

test "every code is corrected and marked as it would be by itself" {
  format = Format { bits: each(8..=16), coding: each(Coding.all) }
  codes = List.filled_by(1 << format.bits, index => i16(index + format.min_code()))
  expect_plain_result(format, Correction { gain: 49_152 }, format.pack(codes), 0, codes.size)
}

test "any part of any buffer unpacks as it would a code at a time" (
  format: Format,
  correction: Correction,
  size: u8,
  seed: Int,
) {
  var rng = random.new(seed)
  bytes = rng.bytes(size)
  from = rng.between(0, format.count(bytes))
  expect_plain_result(format, correction, bytes, from, rng.between(0, format.count(bytes) - from))
}
