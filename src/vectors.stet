// Steps on vectors of up to 64 bytes. Each compiles to an instruction or two, or to none.

// Bytes are shuffled within parts of this size, which any processor with vectors can do.
pub const window_size = 16

// Gives each 16-bit lane the two bytes that `picks` names, from the lane's own window. A pick past
// the window's end wraps around.
pub inline fn pick_words<n>(windows: [u8; 2 * n], picks: [u8; 2 * n]) -> [u16; n] {
  claim every k in 0..n {
    result[k] == word_of(picked(windows, k, picks[2 * k]), picked(windows, k, picks[2 * k + 1]))
  }

  var bytes = [u8(0); 2 * n], words = [u16(0); n]
  for k in 0..2 * n { bytes[k] = windows[(k & 48) + Int(picks[k] & 15)] }
  for k in 0..n { words[k] = bytes.load_le16(2 * k) }
  words
}

// Moves each pick further into its window, wrapping around as `pick_words` does.
pub inline fn advanced<n>(picks: [u8; n], distance: Int) -> [u8; n] {
  claim every k in 0..n { result[k] == u8.wrap(picks[k] + distance) }

  var further = [u8(0); n]
  for k in 0..n { further[k] = picks[k] +% u8.wrap(distance) }
  further
}

pub inline fn as_bytes<n>(words: [u16; n]) -> [u8; 2 * n] {
  claim every k in 0..n {
    Int(result[2 * k]) + 256 * Int(result[2 * k + 1]) == words[k]
  }

  var bytes = [u8(0); 2 * n]
  for k in 0..n { bytes.store_le16(2 * k, words[k]) }
  bytes
}

pub inline fn as_pairs<n>(words: [u16; n]) -> [u32; n / 2] {
  claim every k in 0..n / 2 { result[k] == pair_of(words[2 * k], words[2 * k + 1]) }

  bytes = as_bytes(words)
  var pairs = [u32(0); n / 2]
  for k in 0..n / 2 { pairs[k] = bytes.load_le32(4 * k) }
  pairs
}

pub inline fn as_words<n>(pairs: [u32; n / 2]) -> [u16; n] {
  claim every k in 0..n / 2 { pair_of(result[2 * k], result[2 * k + 1]) == pairs[k] }

  var bytes = [u8(0); 2 * n], words = [u16(0); n]
  for k in 0..n / 2 { bytes.store_le32(4 * k, pairs[k]) }
  for k in 0..n { words[k] = bytes.load_le16(2 * k) }
  words
}

pub spec fn pair_of(low: u16, high: u16) -> u32 { u32(Int(low) + 65_536 * Int(high)) }

pub spec fn word_of(low: u8, high: u8) -> u16 { u16(Int(low) + 256 * Int(high)) }

// The byte that a pick names in a 16-bit lane's window.
pub spec fn picked(windows: [u8], lane: Int, pick: Int) -> u8 {
  require 0 <= lane, (lane / 8 + 1) * window_size <= windows.size

  windows[lane / 8 * window_size + pick.floor_mod(window_size)]
}
