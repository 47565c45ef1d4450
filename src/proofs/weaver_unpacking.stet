// Why each of the weaver's lanes finds the code that the model reads.

part of weaver

// Says whether a group of eight codes fits in a window, for each slot.
pub spec fn fit_their_windows(first_bits: [BitInByte; max_converters], bits: Bits) -> Bool {
  every slot in 0..max_converters { first_bits[slot] + 8 * bits <= 8 * window_size }
}

type Lane = Int where 0 <= it < 32

// The bit of its group at which a lane's code starts.
spec fn start_of(
  first_bits: [BitInByte; max_converters],
  delays: Delays,
  bits: Bits,
  row: Row,
  k: Lane,
) -> Int {
  first_bits[4 * row + k / 8] + Int(delays.indexes[row][k]) * bits
}

spec fn Locations.is_for(self, delays: Delays, bits: Bits) -> Bool {
  @skipped_bits + 8 * bits <= 8 * window_size
    and (every slot in 0..max_converters { @first_bits[slot] <= @skipped_bits })
    and (any slot in 0..max_converters { @first_bits[slot] == @skipped_bits })
    and @finds_all(delays, bits)
}

spec fn Locations.finds_all(self, delays: Delays, bits: Bits) -> Bool {
  opaque

  every row in 0..2 {
    every k in 0..32 {
      @finds(row, k, start_of(@first_bits, delays, bits, row, k))
        and (@spans_three_bytes or @shifts[row][k] + bits <= 16)
    }
  }
}

// Says whether a lane is set up for a code that starts at this bit.
spec fn Locations.finds(self, row: Row, k: Lane, start: Int) -> Bool {
  first_byte = start / 8 - (if @spans_three_bytes { 1 } else { 0 })
  @picks[row][2 * k] == u8.wrap(first_byte)
    and @picks[row][2 * k + 1] == u8.wrap(first_byte + 1)
    and @shifts[row][k] == start % 8
    and @scales[row][k] == u16(256) >> Int(@shifts[row][k])
}

// The two bytes that a lane picks, when its picks are moved by `distance`.
spec fn Locations.word(self, row: Row, k: Lane, windows: [u8], distance: Int) -> u16 {
  require (k / 8 + 1) * window_size <= windows.size

  word_of(
    picked(windows, k, @picks[row][2 * k] + distance),
    picked(windows, k, @picks[row][2 * k + 1] + distance),
  )
}

// What `unpack_row` works out for one lane.
spec fn Weaver.unpacked(self, row: Row, k: Lane, windows: [u8], inset: Int) -> u16 {
  require (k / 8 + 1) * window_size <= windows.size

  lower = @locations.word(row, k, windows, inset)
  word = if @locations.spans_three_bytes {
    scaled(lower, @locations.word(row, k, windows, inset + 2), @locations.scales[row][k])
  } else {
    lower >> Int(@locations.shifts[row][k])
  }

  (word ^ @lanes.flip) & @lanes.field_mask
}

spec fn scaled(lower: u16, upper: u16, scale: u16) -> u16 {
  u16((u32(lower) * u32(scale)) >> 16) | (upper *% scale)
}

// Says whether a lane has its code from the group that starts `inset` bytes into the window at
// `at`, if that code ends inside the window.
spec fn Weaver.has_found(
  self,
  lane: u16,
  row: Row,
  k: Lane,
  bytes: [u8],
  at: Int,
  inset: Int,
) -> Bool {
  start = 8 * inset + start_of(@locations.first_bits, @delays, @bits, row, k)
  start + @bits > 8 * window_size
    or @lanes.code_in(lane) == code_at_bit(@calibration.format, bytes, 8 * at + start)
}

proof fn finds_its_code(
  weaver: Weaver,
  row: Row,
  k: Lane,
  windows: [u8],
  bytes: [u8],
  at: Int,
  inset: Int,
) {
  require (k / 8 + 1) * window_size <= windows.size, inset >= 0
  require 0 <= at, at + window_size <= bytes.size
  require every i in k / 8 * window_size..(k / 8 + 1) * window_size {
    windows[i] == bytes[at + i % 16]
  }

  claim weaver.has_found(weaver.unpacked(row, k, windows, inset), row, k, bytes, at, inset)

  (format, locations) = (weaver.calibration.format, weaver.locations)
  in_group = start_of(locations.first_bits, weaver.delays, weaver.bits, row, k)
  prove in_group >= 0
  prove locations.finds(row, k, in_group)
  start = 8 * inset + in_group
  if start + weaver.bits <= 8 * window_size {
    (byte, shift) = (start / 8, start % 8)
    (a, b, c) =
      (picked(windows, k, byte), picked(windows, k, byte + 1), picked(windows, k, byte + 2))
    reads_own_bytes(format, bytes, 8 * at + start, (a, b, c))
    if locations.spans_three_bytes {
      before = picked(windows, k, byte - 1)
      prove locations.word(row, k, windows, inset) == word_of(before, a)
      prove locations.word(row, k, windows, inset + 2) == word_of(b, c)
      scaling_shifts(before, (a, b, c), shift)
    }

    if not locations.spans_three_bytes {
      two_bytes_are_enough(weaver.lanes, format, (a, b, c), shift)
    }

    lane_holds_the_code(weaver.lanes, format, (a, b, c), shift)
  }
}

// The 16 bits that start `shift` bits into three bytes.
spec fn shifted(bytes: (u8, u8, u8), shift: BitInByte) -> u16 {
  u16.wrap((Int(bytes.0) + 256 * Int(bytes.1) + 65_536 * Int(bytes.2)) >> shift)
}

proof fn scaling_shifts(before: u8, bytes: (u8, u8, u8), shift: BitInByte) {
  claim scaled(word_of(before, bytes.0), word_of(bytes.1, bytes.2), u16(256) >> shift)
    == shifted(bytes, shift)
}

proof fn two_bytes_are_enough(
  lanes: LaneFormat,
  format: Format,
  bytes: (u8, u8, u8),
  shift: BitInByte,
) {
  require lanes.is_for(format), shift + format.bits <= 16

  claim (((word_of(bytes.0, bytes.1) >> shift) ^ lanes.flip) & lanes.field_mask)
    == ((shifted(bytes, shift) ^ lanes.flip) & lanes.field_mask) by bits
}

proof fn lane_holds_the_code(
  lanes: LaneFormat,
  format: Format,
  bytes: (u8, u8, u8),
  shift: BitInByte,
) {
  require lanes.is_for(format)

  claim lanes.code_in((shifted(bytes, shift) ^ lanes.flip) & lanes.field_mask)
    == code_in(format, shift, bytes.0, bytes.1, bytes.2) by bits
}
