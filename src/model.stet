// What the stream has to be, a sample at a time. The fast code's claims are stated in these terms,
// and none of this is compiled.

import ./calibration { Calibration, reach }
import ./packing { BitInByte, Buffer, Format }
import ./sample { Correction, Mark, Sample, good_sample, hole, max_level }
import ./weights { taps, weights_for }

// The sample at this position of a shot's stream.
pub spec fn stream_at(calibration: Calibration, shot: [Buffer], position: Int) -> Sample {
  require position >= 0

  if not calibration.has_skews() { return aligned_at(calibration, shot, position) }
  retimed(weights_of(calibration, position), nine_around(calibration, shot, position))
}

// The same as it would be without skews. The slots take turns, and each is held back by its wait.
pub spec fn aligned_at(calibration: Calibration, shot: [Buffer], position: Int) -> Sample {
  if position < 0 { return hole }
  (round, slot) = (position / calibration.order.size, position % calibration.order.size)
  delivered(calibration, shot, slot, round - wait_of(calibration, slot))
}

// How many places later skews make each sample come out.
pub spec fn lag_of(calibration: Calibration) -> Int {
  calibration.look_ahead() * calibration.order.size
}

// The sample that comes out at this position and its neighbors, as they'd be without skews.
pub spec fn nine_around(calibration: Calibration, shot: [Buffer], position: Int) -> [Sample] {
  first = position - lag_of(calibration) - reach
  range_list(0, taps).map(tap => aligned_at(calibration, shot, first + tap))
}

// The weights for the slot at this position. That they're the right ones is only tested.
pub spec fn weights_of(calibration: Calibration, position: Int) -> [F32; taps] {
  opaque

  claim every weight in result { -8.0 <= weight <= 8.0 }

  weights_for(calibration, position.floor_mod(calibration.order.size))
}

// What the middle one of nine samples becomes.
pub spec fn retimed(weights: [F32; taps], nine: [Sample]) -> Sample {
  opaque

  require nine.size == taps

  own = nine[reach]
  if any sample in nine { sample.mark() is :hole | :clipped } { return own.untimed() }
  change = change_of(weights, nine).round_half_even().to_int() else return own.untimed()
  level = level_of(own) + change
  if -max_level <= level <= max_level { good_sample(i32(level)) } else { own.untimed() }
}

// The weighted sum of the neighbors' differences from the middle one.
pub spec fn change_of(weights: [F32; taps], nine: [Sample]) -> F32 {
  require nine.size == taps

  claim if is_steady(weights, nine) { result == 0.0 }

  var change = F32(0.0)
  for tap in 0..taps {
    invariant if is_steady(weights, nine) { change == 0.0 }

    difference = F32(level_of(nine[tap])) - F32(level_of(nine[reach]))
    if tap != reach { change = weights[tap].mul_add(difference, change) }
  }

  change
}

spec fn is_steady(weights: [F32; taps], nine: [Sample]) -> Bool {
  require nine.size == taps

  every tap in 0..taps {
    -8.0 <= weights[tap] <= 8.0 and level_of(nine[tap]) == level_of(nine[reach])
  }
}

spec fn level_of(sample: Sample) -> i32 { sample.level() else 0 }

// Says whether it's the average with this number, in a stream that reaches the end of its group.
pub spec fn is_average_at(average: Sample, stream: [Sample], group_size: Int, number: Int) -> Bool {
  0 <= number * group_size <= (number + 1) * group_size <= stream.size
    and is_average_of(average, stream[number * group_size..(number + 1) * group_size])
}

// Says whether it has the group's worst mark, and the level that's nearest to the group's mean, or
// the even one if two are as near. A hole has no level.
pub spec fn is_average_of(average: Sample, group: [Sample]) -> Bool {
  opaque

  average.mark() == worst_mark(group)
    and if average.level() is some(level) {
      twice_off = 2 * (level * group.size - total_level(group)).abs()
      twice_off < group.size or (twice_off == group.size and level % 2 == 0)
    }
}

pub spec fn worst_mark(group: [Sample]) -> Mark {
  if any sample in group { sample.mark() is :hole } { return :hole }
  if any sample in group { sample.mark() is :clipped } { return :clipped }
  if any sample in group { sample.mark() is :untimed } { :untimed } else { :good }
}

pub spec fn total_level(group: [Sample]) -> Int { group.sum(sample => Int(level_of(sample))) }

// What a slot's sample with this number comes out as. It's a hole if no buffer has it.
pub spec fn delivered(
  calibration: Calibration,
  buffers: [Buffer],
  slot: Int,
  number: Int,
) -> Sample {
  opaque

  require 0 <= slot < calibration.order.size

  (format, turn) = (calibration.format, calibration.order[slot])
  index = buffers.find_where(buffer => has_sample(format, buffer, turn.converter, number))
    else return hole
  sample_at(format, turn.correction, buffers[index].bytes, number - buffers[index].first)
}

pub spec fn has_sample(format: Format, buffer: Buffer, converter: Int, number: Int) -> Bool {
  buffer.converter == converter and buffer.first <= number < end_of(format, buffer)
}

// The number that follows a buffer's last whole sample.
pub spec fn end_of(format: Format, buffer: Buffer) -> Int {
  buffer.first + buffer.bytes.size * 8 / format.bits
}

pub spec fn is_acceptable(calibration: Calibration, buffers: [Buffer]) -> Bool {
  is_well_formed(calibration.format, calibration.order.size, buffers)
}

// Says whether each buffer is from a known converter, and starts after that one's earlier buffers.
pub spec fn is_well_formed(format: Format, converters: Int, buffers: [Buffer]) -> Bool {
  every later in 0..buffers.size {
    0 <= buffers[later].converter < converters
      and every earlier in 0..later { are_in_order(format, buffers[earlier], buffers[later]) }
  }
}

pub spec fn are_in_order(format: Format, a: Buffer, b: Buffer) -> Bool {
  a.converter != b.converter
    or end_of(format, a) == a.first
    or end_of(format, b) == b.first
    or end_of(format, a) <= b.first
}

// The code that starts at this bit of a buffer.
pub spec fn code_at_bit(format: Format, bytes: [u8], start: Int) -> i16 {
  opaque

  (at, shift) = (start.floor_div(8), start.floor_mod(8))
  code_in(format, shift, byte_at(bytes, at), byte_at(bytes, at + 1), byte_at(bytes, at + 2))
}

pub spec fn byte_at(bytes: [u8], at: Int) -> u8 {
  if 0 <= at < bytes.size { bytes[at] } else { 0 }
}

// The code that starts `shift` bits into the first of three bytes.
pub spec fn code_in(format: Format, shift: BitInByte, low: u8, middle: u8, high: u8) -> i16 {
  opaque

  claim -(1 << (format.bits - 1)) <= result < 1 << (format.bits - 1)

  half = 1 << (format.bits - 1)
  field = ((Int(low) + 256 * Int(middle) + 65_536 * Int(high)) >> shift) & (2 * half - 1)
  match format.coding {
    :twos_complement => i16(if field < half { field } else { field - 2 * half })
    :offset_binary => i16(field - half)
  }
}

// What a code comes out as. It's marked as clipped if it's the lowest or the highest.
pub spec fn sample_for(format: Format, correction: Correction, code: i16) -> Sample {
  opaque

  half = 1 << (format.bits - 1)
  correction.apply(code, code == -half or code == half - 1)
}

// What a buffer's code with this index comes out as.
pub spec fn sample_at(format: Format, correction: Correction, bytes: [u8], index: Int) -> Sample {
  sample_for(format, correction, code_at_bit(format, bytes, index * format.bits))
}

// How many rounds a slot's samples are held back, for the most delayed converter to catch up.
pub spec fn wait_of(calibration: Calibration, slot: Int) -> Int {
  require 0 <= slot < calibration.order.size

  calibration.longest_delay() - calibration.order[slot].delay
}

// Says whether a code is marked as good just if it's inside the range, and has its nearest level.
pub spec fn reads_as(
  format: Format,
  correction: Correction,
  code: Int,
  mark: Mark,
  level: Int,
) -> Bool {
  half = 1 << (format.bits - 1)
  exact = code * correction.gain + correction.offset
  mark == (if -half < code < half - 1 { :good } else { :clipped })
    and -1024 < level * 2048 - exact <= 1024
}

pub proof fn reads_truly(format: Format, correction: Correction, bytes: [u8], start: Int) {
  spec code = code_at_bit(format, bytes, start)
  spec sample = sample_for(format, correction, code)

  claim sample.level() is some(level) and reads_as(format, correction, code, sample.mark(), level)
}

// No two buffers of an acceptable block have the same sample, so it doesn't matter which is found.
pub proof fn is_delivered(
  calibration: Calibration,
  buffers: [Buffer],
  slot: Int,
  index: Int,
  number: Int,
) {
  spec (format, turn) = (calibration.format, calibration.order[slot])

  require 0 <= slot < calibration.order.size, 0 <= index < buffers.size
  require is_acceptable(calibration, buffers),
    has_sample(format, buffers[index], turn.converter, number)

  claim delivered(calibration, buffers, slot, number)
    == sample_at(format, turn.correction, buffers[index].bytes, number - buffers[index].first)
}

pub proof fn is_missing(calibration: Calibration, buffers: [Buffer], slot: Int, number: Int) {
  require 0 <= slot < calibration.order.size
  require every buffer in buffers {
    not has_sample(calibration.format, buffer, calibration.order[slot].converter, number)
  }

  claim delivered(calibration, buffers, slot, number) == hole
}

// A code only depends on the bytes that it lies in, so vector code may fetch anything for the rest.
pub proof fn reads_own_bytes(format: Format, bytes: [u8], start: Int, fetched: (u8, u8, u8)) {
  spec (at, shift) = (start / 8, start % 8)

  require start >= 0, fetched.0 == byte_at(bytes, at)
  require shift + format.bits <= 8 or fetched.1 == byte_at(bytes, at + 1)
  require shift + format.bits <= 16 or fetched.2 == byte_at(bytes, at + 2)

  claim code_in(format, shift, fetched.0, fetched.1, fetched.2) == code_at_bit(format, bytes, start)

  own = (byte_at(bytes, at), byte_at(bytes, at + 1), byte_at(bytes, at + 2))
  ignores_other_bytes(format, shift, fetched, own)
}

// Cutting a buffer doesn't change the codes that are left whole.
pub proof fn reads_the_same_in_part(format: Format, bytes: [u8], from: Int, to: Int, start: Int) {
  require 0 <= from <= to <= bytes.size, 0 <= start, start + format.bits <= 8 * (to - from)

  claim code_at_bit(format, bytes[from..to], start) == code_at_bit(format, bytes, 8 * from + start)

  (part, at) = (bytes[from..to], start / 8)
  fetched = (byte_at(part, at), byte_at(part, at + 1), byte_at(part, at + 2))
  reads_own_bytes(format, bytes, 8 * from + start, fetched)
}

proof fn ignores_other_bytes(format: Format, shift: BitInByte, a: (u8, u8, u8), b: (u8, u8, u8)) {
  require a.0 == b.0,
    shift + format.bits <= 8 or a.1 == b.1,
    shift + format.bits <= 16 or a.2 == b.2

  claim code_in(format, shift, a.0, a.1, a.2) == code_in(format, shift, b.0, b.1, b.2) by bits
}

pub proof fn weights_repeat(calibration: Calibration, start: Int, offset: Int) {
  require start >= 0, offset >= 0, start % calibration.order.size == 0

  claim identical(weights_of(calibration, start + offset), weights_of(calibration, offset))
}
