// The samples of the combined stream, and the fixed-point correction that makes them from codes.

// Levels are finer than codes, so that rounding doesn't undo a correction of less than one code.
pub const levels_per_code = 16

// A correction's gain and offset have 15 fractional bits, so this stands for 1.
pub const unity = 1 << 15

pub type Mark = good | clipped | hole | untimed

// The level is in the high 21 bits and the mark in the low ones, so one shuffle moves both.
pub type Sample = distinct i32

const level_shift = 11
internal const level_mask = -(1 << level_shift)
internal const clipped_bit = 1
const hole_bit = 2
const untimed_bit = 4

pub const hole = Sample(hole_bit)

pub fn Sample.mark(self) -> Mark {
  if (i32(self) & hole_bit) != 0 { return :hole }
  if (i32(self) & clipped_bit) != 0 { return :clipped }
  if (i32(self) & untimed_bit) != 0 { :untimed } else { :good }
}

// The corrected reading in sixteenths of a code, or none for a hole.
pub fn Sample.level(self) -> i32? {
  if @mark() is :hole { none } else { i32(self) >> level_shift }
}

// Taking out a skew gives no level that's further from zero than this.
internal const max_level = 65_535 * levels_per_code

internal inline fn good_sample(level: i32) -> Sample {
  require -max_level <= level <= max_level

  claim result.mark() is :good and result.level() == level

  Sample(level * (1 << level_shift))
}

// The other marks outrank this one, so a hole or a clipped sample is returned as it is.
internal inline fn Sample.untimed(self) -> Sample {
  claim if @mark() is :hole | :clipped { result == self } else { result.mark() is :untimed }
  claim result.level() == @level()

  Sample(i32(self) | if @is_reading() { untimed_bit } else { 0 })
}

// Says whether it's neither missing nor clipped.
internal inline fn Sample.is_reading(self) -> Bool { (i32(self) & (hole_bit | clipped_bit)) == 0 }

// What `level` gives, for vector code that tests the mark afterward.
internal inline fn Sample.level_bits(self) -> i32 { i32(self) >> level_shift }

// Any level that a sample's 21 bits can hold.
internal type Level = Int where -(1 << 20) <= it < 1 << 20

// The same mark with another level. Samples that are joined by `|` have the worst of their marks.
internal inline fn Sample.with_level(self, level: Level) -> Sample {
  claim result.mark() == @mark()
  claim if @mark() is :hole { result == hole } else { result.level() == i32(level) }

  match @mark() {
    :good => Sample(i32(level) * (1 << level_shift))
    :untimed => Sample(i32(level) * (1 << level_shift) + untimed_bit)
    :clipped => Sample(i32(level) * (1 << level_shift) + clipped_bit)
    :hole => hole
  }
}

// Within these limits, the correction of a 16-bit code fits in a 32-bit vector lane.
pub type Gain = i32 where unity / 2 <= it <= unity * 3 / 2
pub type Offset = i32 where -16_000 * unity <= it <= 16_000 * unity

// Turns a code into (code * gain + offset) / unity.
pub data Correction { gain: Gain = unity, offset: Offset = 0 }

internal inline fn Correction.apply(self, code: i32, is_clipped: Bool) -> Sample {
  require -32_768 <= code <= 32_767

  Sample((@rounded(code) & level_mask) + if is_clipped { clipped_bit } else { 0 })
}

// The corrected code plus half a level, so that its high bits are the nearest level.
internal inline fn Correction.rounded(self, code: i32) -> i32 {
  require -32_768 <= code <= 32_767

  code * @gain + (@offset + (1 << (level_shift - 1)))
}

pub proof fn corrects_to_the_nearest_level(correction: Correction, code: i16, is_clipped: Bool) {
  spec sample = correction.apply(code, is_clipped)
  spec exact = Int(code) * correction.gain + correction.offset

  claim sample.mark() == if is_clipped { :clipped } else { :good }
  claim sample.level() is some(level) and -1024 < Int(level) * 2048 - exact <= 1024
}

// Callers scale by these two constants, so they have to mean what they say.
pub proof fn keeps_the_scale(code: i16, is_clipped: Bool) {
  claim Correction { gain: unity, offset: unity }.apply(code, is_clipped).level() is some(level)
    and level == (Int(code) + 1) * levels_per_code
  claim Correction {}.apply(code, is_clipped).level() is some(level)
    and level == Int(code) * levels_per_code
}

// A correction that wrapped around would send a control loop the wrong way.
pub proof fn higher_code_never_reads_lower(
  correction: Correction,
  low: i16,
  high: i16,
  clipped: (Bool, Bool),
) {
  require low <= high

  claim correction.apply(low, clipped.0).level() is some(lower)
    and correction.apply(high, clipped.1).level() is some(higher)
    and lower <= higher
}
