// Unpacks, corrects and marks one converter's codes, eight at a time.

part proofs/unpack

import ./model { byte_at, code_in, reads_own_bytes, sample_at }
import ./packing { BitInByte, Bits, Format }
import ./sample { Correction, Sample }
import ./vectors { window_size }

// Keeps a pick inside the window.
const pick_mask = window_size - 1

// Eight codes take exactly `bits` bytes, so every group of eight lies in its bytes the same way,
// and fits in a window.
type Decoder {
  // The shuffle that gives each 32-bit lane the bytes that hold its code.
  picks: [u8; 32],
  // The shift that puts each code at the top of its lane.
  lifts: [u32; 8],
  // Flipping the top bit turns offset binary into two's complement.
  flip: i32,
  bits: Bits,
  max_code: i32,
  correction: Correction,
}

inline fn Decoder.new(format: Format, correction: Correction, first_bit: BitInByte) -> Decoder {
  claim result.is_for(format, correction, first_bit)

  var picks = [u8(0); 32], lifts = [u32(0); 8], lane_picks = [u32(0); 8]
  for k in 0..8 {
    start = u32(first_bit) + u32(k) * u32(format.bits)

    // A pick that's past the window wraps around. That byte is above the code, and is shifted out.
    lane_picks[k] = ((start / 8) * 0x01010101 + 0x03020100) & (pick_mask * 0x01010101)
    lifts[k] = 32 - u32(format.bits) - start % 8
  }

  for k in 0..8 { picks.store_le32(4 * k, lane_picks[k]) }
  flip = match format.coding {
    :twos_complement => i32(0)
    :offset_binary => i32.min_value()
  }

  Decoder { picks, lifts, flip, bits: format.bits, max_code: format.max_code(), correction }
}

inline fn Decoder.decode(self, window: [u8; window_size]) -> [Sample; 8] {
  claim every k in 0..8 { result[k] == @lane(window, k) }

  var spread = [u8(0); 32], words = [u32(0); 8], samples = [Sample(0); 8]
  for k in 0..32 { spread[k] = window[Int(@picks[k] & pick_mask)] }
  for k in 0..8 { words[k] = spread.load_le32(4 * k) }
  for k in 0..8 { samples[k] = @sample_in(words[k], @lifts[k]) }
  samples
}

inline fn Decoder.sample_in(self, word: u32, lift: u32) -> Sample {
  code = (i32.wrap(word <<% Int(lift & 31)) ^ @flip) >> (32 - @bits)
  @correction.apply(code, code == @max_code or code == ~@max_code)
}

// Fills `out` with the buffer's samples, starting at the one whose index is `from`.
pub simd fn unpack(
  format: Format,
  correction: Correction,
  bytes: [u8],
  from: Size,
  edit out: [Sample],
) {
  require (from + out.size) * format.bits <= bytes.size * 8

  claim every i in 0..out.size { out[i] == sample_at(format, correction, bytes, from + i) }

  claim never panics
  claim terminates

  first_bit = from * format.bits % 8
  decoder = Decoder(format, correction, first_bit)
  var at = from * format.bits / 8, done: Size = 0
  while at + window_size <= bytes.size and done + 8 <= out.size {
    invariant done <= out.size
      and (done == out.size or 8 * at + first_bit == (from + done) * format.bits)

    var window = [u8(0); window_size]
    for k in 0..window_size { window[k] = bytes[at + k] }
    samples = decoder.decode(window)
    prove every k in 0..8 {
      samples[k] == sample_at(format, correction, bytes, from + done + k)
    } by {
      lane_is_right(decoder, format, correction, window, bytes, from + done, k)
    }

    for k in 0..8 { out[done + k] = samples[k] }
    at += format.bits
    done += 8
  }

  // The last group or two have less than a window to read, or fewer than eight samples to write.
  while done < out.size {
    invariant done <= out.size
      and (done == out.size or 8 * at + first_bit == (from + done) * format.bits)

    halves = [bytes[at..].load_le64_padded(), bytes[min(at + 8, bytes.size)..].load_le64_padded()]
    var window = [u8(0); window_size]
    for k in 0..2 { window.store_le64(8 * k, halves[k]) }
    samples = decoder.decode(window)
    prove every k in 0..8 {
      samples[k] == sample_at(format, correction, bytes, from + done + k)
    } by {
      lane_is_right(decoder, format, correction, window, bytes, from + done, k)
    }

    count = min(8, out.size - done)
    if count == 8 {
      for k in 0..8 { out[done + k] = samples[k] }
    } else {
      out[done..].copy_from(samples[..count])
    }

    at += format.bits
    done += count
  }
}
