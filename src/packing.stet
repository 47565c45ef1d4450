// How a converter packs its codes into bytes: back to back, low bit first.

import ./model { code_at_bit, code_in }

// With at least 8 bits, the padding in a buffer's last byte is never mistaken for a sample.
pub type Bits = Int where 8 <= it <= 16
pub type Coding = twos_complement | offset_binary

// Whatever the coding, a code is handled as a signed number that's 0 at mid-scale.
pub data Format { bits: Bits, coding: Coding = :twos_complement }

// Consecutive packed samples from one converter.
pub data Buffer {
  converter: Int,
  // The first sample's number. Each firing since the trigger counts, even one that a stall lost.
  first: Size,
  bytes: [u8],
}

pub type BitInByte = Int where 0 <= it < 8

pub fn Format.max_code(self) -> i16 { i16((1 << (@bits - 1)) - 1) }

pub fn Format.min_code(self) -> i16 { -@max_code() - 1 }

// At either end of its range, a converter only knows that the input was at least that far out.
pub fn Format.is_clipped(self, code: i16) -> Bool { code <= @min_code() or code >= @max_code() }

// The number of whole samples in a buffer.
pub fn Format.count(self, bytes: [u8]) -> Size { bytes.size * 8 / @bits }

// Reads one code. Live data goes through vector code instead: most of it through weaver.stet, and
// what the weaver can't take through unpack.stet.
pub fn Format.code_at(self, bytes: [u8], index: Size) -> i16 {
  require index < @count(bytes)

  claim result == code_at_bit(self, bytes, index * @bits)

  start = index * @bits
  window = bytes[start / 8..].load_le64_padded()
  @code_in_word(window, start % 8)
}

inline fn Format.code_in_word(self, word: u64, shift: BitInByte) -> i16 {
  claim result
    == code_in(self, shift, u8.wrap(word), u8.wrap(word >> 8), u8.wrap(word >> 16)) by bits

  half = 1 << (@bits - 1)
  field = Int((word >> shift) & u64(2 * half - 1))
  match @coding {
    :twos_complement => i16((field ^ half) - half)
    :offset_binary => i16(field - half)
  }
}

// Packs codes as a converter would, for simulations and for data that's already unpacked.
pub fn Format.pack(self, codes: [i16]) -> List<u8> {
  require codes.all(code => @min_code() <= code <= @max_code())

  var bytes = List.filled((codes.size * @bits).ceil_div(8), u8(0))
  for index, code in codes {
    field = match @coding {
      :twos_complement => Int(code)
      :offset_binary => Int(code) - @min_code()
    }

    for bit in 0..@bits {
      at = index * @bits + bit
      bytes[at / 8] |= u8(((field >> bit) & 1) << (at % 8))
    }
  }

  bytes
}
