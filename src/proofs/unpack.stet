// Why each of a Decoder's lanes gives the model's sample.

part of unpack

// Says whether it's set up for groups that start at this bit of their window.
spec fn Decoder.is_for(self, format: Format, correction: Correction, first_bit: Int) -> Bool {
  @bits == format.bits
    and @max_code == format.max_code()
    and @correction == correction
    and @flip == (if format.coding is :offset_binary { i32.min_value() } else { 0 })
    and (every k in 0..8 { @lifts[k] == 32 - @bits - (first_bit + k * @bits) % 8 })
    and every k in 0..32 {
      @picks[k] == ((first_bit + k / 4 * @bits) / 8 + k % 4) % window_size
    }
}

// The four bytes that the shuffle gives a lane.
spec fn Decoder.picked(self, window: [u8; window_size], lane: Lane) -> (u8, u8, u8, u8) {
  (
    window[Int(@picks[4 * lane] & pick_mask)],
    window[Int(@picks[4 * lane + 1] & pick_mask)],
    window[Int(@picks[4 * lane + 2] & pick_mask)],
    window[Int(@picks[4 * lane + 3] & pick_mask)],
  )
}

type Lane = Int where 0 <= it < 8

spec fn word_of(bytes: (u8, u8, u8, u8)) -> u32 {
  u32(Int(bytes.0) + 256 * Int(bytes.1) + 65_536 * Int(bytes.2) + 16_777_216 * Int(bytes.3))
}

spec fn Decoder.lane(self, window: [u8; window_size], lane: Lane) -> Sample {
  @sample_in(word_of(@picked(window, lane)), @lifts[lane])
}

// Says whether the window has the buffer's bytes from `at` on.
spec fn shows(window: [u8; window_size], bytes: [u8], at: Int) -> Bool {
  every k in 0..window_size { window[k] == byte_at(bytes, at + k) }
}

proof fn lane_is_right(
  decoder: Decoder,
  format: Format,
  correction: Correction,
  window: [u8; window_size],
  bytes: [u8],
  first: Int,
  lane: Lane,
) {
  spec (at, first_bit) = (first * format.bits / 8, first * format.bits % 8)

  require first >= 0, decoder.is_for(format, correction, first_bit), shows(window, bytes, at)

  claim decoder.lane(window, lane) == sample_at(format, correction, bytes, first + lane)

  start = first_bit + lane * format.bits
  prove 0 <= start and start + format.bits <= 8 * window_size
  (a, b, c, d) = decoder.picked(window, lane)
  prove a == window[start / 8]
  prove b == window[(start / 8 + 1) % window_size] and c == window[(start / 8 + 2) % window_size]
  lifts_the_code(format, start % 8, (a, b, c, d), decoder.lifts[lane], decoder.flip)
  reads_own_bytes(format, bytes, 8 * at + start, (a, b, c))
}

proof fn lifts_the_code(
  format: Format,
  shift: BitInByte,
  bytes: (u8, u8, u8, u8),
  lift: u32,
  flip: i32,
) {
  require lift == 32 - format.bits - shift
  require flip == (if format.coding is :offset_binary { i32.min_value() } else { 0 })

  claim (i32.wrap(word_of(bytes) <<% Int(lift & 31)) ^ flip) >> (32 - format.bits)
    == code_in(format, shift, bytes.0, bytes.1, bytes.2) by bits
}
