// Why reading a bit at a time gives the model's codes.

part of plain

spec fn is_reading_of(reading: Reading, sample: Sample) -> Bool {
  reading.mark == sample.mark() and reading.level == sample.level()
}

type Shift = Int where 0 <= it < 8
type BitCount = Int where 0 <= it <= 16

// The number in the `count` bits that start `shift` bits into three bytes.
spec fn low_bits(bytes: (u8, u8, u8), shift: Shift, count: BitCount) -> Int {
  opaque

  ((Int(bytes.0) + 256 * Int(bytes.1) + 65_536 * Int(bytes.2)) >> shift) & ((1 << count) - 1)
}

proof fn adds_one_bit(bytes: (u8, u8, u8), shift: Shift, bit: BitCount, byte: u8) {
  require bit < 16
  require byte
    == (if shift + bit < 8 { bytes.0 } else if shift + bit < 16 { bytes.1 } else { bytes.2 })

  claim low_bits(bytes, shift, bit + 1)
    == low_bits(bytes, shift, bit) + (Int((byte >> ((shift + bit) % 8)) & 1) << bit) by bits
}

proof fn has_all_bits(format: Format, bytes: (u8, u8, u8), shift: Shift) {
  spec (unsigned, range) = (low_bits(bytes, shift, format.bits), 1 << format.bits)

  claim code_in(format, shift, bytes.0, bytes.1, bytes.2) == match format.coding {
    :twos_complement => if unsigned < range / 2 { unsigned } else { unsigned - range }
    :offset_binary => unsigned - range / 2
  } by bits
}
