test "12-bit codes share their middle byte, low bit first" {
  format = Format { bits: 12 }
  expect format.pack([0x123, -2]) == [0x23, 0xe1, 0xff]
  expect format.code_at([0x23, 0xe1, 0xff], 1) == -2
}

test "offset binary runs from all zeros to all ones" {
  format = Format { bits: 10, coding: :offset_binary }
  expect format.pack([-512, 0, 511]) == [0x00, 0x00, 0xf8, 0x3f]
}

test "only the two end codes are clipped" {
  code = each(-128..=127)
  expect Format { bits: 8 }.is_clipped(i16(code)) == (code == -128 or code == 127)
}

test "a sample that's cut short isn't counted" {
  expect Format { bits: 14 }.count([1, 2, 3]) == 1
  expect Format { bits: 16 }.count([1]) == 0
}

test "packed codes read back the same" (format: Format, wide_codes: List<i16>) {
  codes = wide_codes.map(code => code >> (16 - format.bits))
  bytes = format.pack(codes)
  expect List.filled_by(format.count(bytes), index => format.code_at(bytes, index)) == codes
}
