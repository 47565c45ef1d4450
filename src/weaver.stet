// Unpacks, delays, interleaves and corrects in one pass, for as long as every converter delivers.
//
// It works on groups of eight rounds, with each code in a 16-bit lane. A row is a vector with eight
// lanes for each of up to four slots. The shuffle that unpacks a slot's codes also rotates them by
// as many rounds as they have to wait, so those that wrap around are due in the next group:
//
//     the last group, with a wait of 2    g h a b c d e f
//     this group                          O P I J K L M N
//     what's due now                      g h I J K L M N

part proofs/weaver_corrections, proofs/weaver_unpacking, proofs/weaver_order

import ./calibration { Calibration, Converter, max_converters }
import ./model {
  code_at_bit, code_in, reads_own_bytes, reads_the_same_in_part, sample_for, wait_of,
}
import ./packing { BitInByte, Bits, Buffer, Format }
import ./sample { Correction, Sample, clipped_bit, level_mask }
import ./vectors {
  advanced, as_bytes, as_pairs, as_words, pair_of, pick_words, picked, window_size, word_of,
}

// A code can wait for the next group, but no longer.
pub const max_wait = 8

// How many bytes ahead each buffer is fetched into the cache.
const prefetch_distance = 640

type SlotCount = Int where 2 <= it <= max_converters
type Slot = Int where 0 <= it < max_converters
type Row = Int where 0 <= it < 2
type Half = Int where 0 <= it < 2
type RoundInGroup = Int where 0 <= it < 8
type UnderEight = u16 where it < 8

// A slot's lanes hold its rounds in pairs that are four apart, so that one shuffle of pairs
// interleaves both halves of the group.
fn lane_of(round: RoundInGroup) -> Int { round % 4 * 2 + round / 4 }

fn round_in(lane: Size) -> RoundInGroup { lane % 8 / 2 + lane % 2 * 4 }

pub type Weaver {
  pub readonly calibration: ProofOnly<Calibration>,
  pub readonly count: SlotCount,
  converters: [Converter; max_converters],
  bits: Bits,
  lanes: LaneFormat,
  delays: Delays,
  pub readonly locations: Locations,
  corrections: [RowCorrection; 2],
  // It takes one instruction to choose bits by a variable, and two by a constant.
  level_mask: i32 = level_mask,
  last_group: [[u16; 32]; 2] = [[0; 32]; 2],
}
  claim @count == @calibration.order.size and @bits == @calibration.format.bits
  claim every slot in 0..@count {
    @converters[slot] == @calibration.order[slot].converter and @converters[slot] < @count
  }
  claim @lanes.is_for(@calibration.format) and @level_mask == sample.level_mask
  claim has_short_waits(@calibration) and @delays.is_for(@calibration)
  claim @locations.is_for(@delays, @bits)
  claim corrects_for(@corrections, @calibration, @lanes.bias)
  claim @lanes.holds_all(@last_group)

// A lane holds its code plus `bias`, so that a code of under 16 bits needs no sign extension.
// That's the packed field, with the bit in `flip` flipped.
type LaneFormat { bias: i16, flip: u16, field_mask: u16, biased_max_code: u16 }

// Which of its slot's eight codes each lane holds, and all ones if that waits for the next group.
type Delays { indexes: [[UnderEight; 32]; 2] = [[0; 32]; 2], waits: [[u16; 32]; 2] = [[0; 32]; 2] }

// Where in its window each lane finds its code.
pub type Locations {
  // A lane picks two bytes of its window, and shifts them right. If some code spans three bytes,
  // each lane picks four from one byte earlier, and multiplies by `scales` to shift them left
  // instead.
  spans_three_bytes: Bool = false,
  picks: [[u8; 64]; 2] = [[0; 64]; 2],
  shifts: [[UnderEight; 32]; 2] = [[0; 32]; 2],
  scales: [[u16; 32]; 2] = [[0; 32]; 2],
  // The bit that each slot's buffers are taken to start at, and the largest of those.
  pub readonly first_bits: [BitInByte; max_converters] = [0; max_converters],
  pub readonly skipped_bits: BitInByte = 0,
}

// The corrections for a row of interleaved pairs. `gains[half]` multiplies that half of each pair
// by its gain, and the other by 0. A gain is too large for an i16, so it comes in two parts.
type RowCorrection { gains: [[[i16; 32]; 2]; 2] = [[[0; 32]; 2]; 2], offsets: [i32; 16] = [0; 16] }

// Returns none if the rig's delays are too far apart, or if one converter leaves nothing to weave.
pub fn Weaver.of(calibration: Calibration) -> Weaver? {
  claim (result is not none) == (calibration.order.size > 1 and has_short_waits(calibration))
  claim if result is some(weaver) { identical(weaver.calibration, calibration) }

  Calibration { format, order } = calibration
  longest_delay = calibration.longest_delay()
  if order.size == 1 or order.any(turn => longest_delay - turn.delay > max_wait) { return none }

  var converters: [Converter; max_converters] = [0; max_converters], locations = Locations {}
  for slot, turn in order { converters[slot] = turn.converter }
  lanes = LaneFormat(format)
  delays = Delays(calibration)
  locations.update(delays, format.bits, [0; max_converters])
  Weaver {
    calibration: proof_only(calibration),
    count: order.size,
    converters,
    bits: format.bits,
    lanes,
    delays,
    locations,
    corrections: [
      RowCorrection(calibration, lanes.bias, 0),
      RowCorrection(calibration, lanes.bias, 1),
    ],
  }
}

pub spec fn has_short_waits(calibration: Calibration) -> Bool {
  every slot in 0..calibration.order.size { wait_of(calibration, slot) <= max_wait }
}

fn LaneFormat.new(format: Format) -> LaneFormat {
  claim result.is_for(format)

  is_biased = format.bits < 16
  bias = if is_biased { -format.min_code() } else { 0 }
  LaneFormat {
    bias,
    flip: if is_biased == (format.coding is :offset_binary) { 0 } else { 1 << (format.bits - 1) },
    field_mask: u16((1 << format.bits) - 1),
    biased_max_code: u16(format.max_code() + bias),
  }
}

fn Delays.new(calibration: Calibration) -> Delays {
  proved require has_short_waits(calibration)

  claim result.is_for(calibration)

  longest_delay = calibration.longest_delay()
  var delays = Delays {}
  for lane in 0..8 * calibration.order.size {
    invariant every done in 0..lane { delays.lane_is_for(calibration, done / 32, done % 32) }

    wait = longest_delay - calibration.order[lane / 8].delay
    delays.indexes[lane / 32][lane % 32] = u16((round_in(lane % 32) - wait).floor_mod(8))
    delays.waits[lane / 32][lane % 32] = if round_in(lane % 32) < wait { 0xffff } else { 0 }
  }

  prove every row in 0..2 {
    every k in 0..32 {
      4 * row + k / 8 >= calibration.order.size or delays.lane_is_for(calibration, row, k)
    }
  } by {
    prove 4 * row + k / 8 >= calibration.order.size
      or delays.lane_is_for(calibration, (32 * row + k) / 32, (32 * row + k) % 32)
  }

  delays
}

// The pairs go through the slots in turn, and carry on from one row to the next.
fn RowCorrection.new(calibration: Calibration, bias: i16, row: Row) -> RowCorrection {
  require bias >= 0

  claim every pair in 0..16 {
    result.is_for(
      pair,
      calibration.order[(16 * row + pair) % calibration.order.size].correction,
      bias,
    )
  }

  var corrections = RowCorrection {}
  for pair in 0..16 {
    invariant every done in 0..pair {
      corrections.is_for(
        done,
        calibration.order[(16 * row + done) % calibration.order.size].correction,
        bias,
      )
    }

    correction = calibration.order[(16 * row + pair) % calibration.order.size].correction
    corrections.offsets[pair] = correction.rounded(-bias)
    for half in 0..2 {
      corrections.gains[half][0][2 * pair + half] = i16(correction.gain / 2)
      corrections.gains[half][1][2 * pair + half] = i16(correction.gain - correction.gain / 2)
      for part in 0..2 { corrections.gains[half][part][2 * pair + 1 - half] = 0 }
    }
  }

  corrections
}

// From now on, each slot's buffers are taken to start at this bit of their first byte.
pub fn Weaver.skip_bits(edit self, first_bits: [BitInByte; max_converters]) {
  proved require fit_their_windows(first_bits, @bits)

  claim @locations.first_bits == first_bits
  claim @waits_like(old self)
  claim never panics

  if first_bits == @locations.first_bits { return }
  @locations.update(@delays, @bits, first_bits)
}

simd fn Locations.update(
  edit self,
  delays: Delays,
  bits: Bits,
  first_bits: [BitInByte; max_converters],
) {
  proved require fit_their_windows(first_bits, bits)

  claim @first_bits == first_bits and @is_for(delays, bits)

  var starts = [[u16(0); 32]; 2], max_shift: u16 = 0
  (@first_bits, @skipped_bits) = (first_bits, 0)
  for slot in 0..max_converters {
    for k in 0..8 { starts[slot / 4][slot % 4 * 8 + k] = u16(first_bits[slot]) }
    @skipped_bits = max(@skipped_bits, first_bits[slot])
  }

  for row in 0..2 {
    invariant every done in 0..row {
      every k in 0..32 {
        starts[done][k] == start_of(first_bits, delays, bits, done, k)
          and starts[done][k] % 8 <= max_shift
      }
    }

    for k in 0..32 { starts[row][k] += delays.indexes[row][k] * u16(bits) }
    for k in 0..32 { max_shift = max(max_shift, starts[row][k] % 8) }
  }

  @spans_three_bytes = max_shift + bits > 16
  for row in 0..2 {
    invariant every done in 0..row {
      every k in 0..32 { @finds(done, k, starts[done][k]) }
    }

    var first_two_bytes = [u16(0); 32]
    for k in 0..32 { first_two_bytes[k] = starts[row][k] / 8 * 0x0101 + 0x0100 }
    @picks[row] = advanced(as_bytes(first_two_bytes), if @spans_three_bytes { -1 } else { 0 })
    for k in 0..32 { @shifts[row][k] = starts[row][k] % 8 }
    for k in 0..32 { @scales[row][k] = u16(256) >> Int(starts[row][k] % 8) }
  }
}

// The code that a slot is holding back for one of the coming rounds.
pub fn Weaver.waiting_code(self, slot: Slot, round: RoundInGroup) -> i16 {
  claim result == @lanes.code_in(lane_at(@last_group, slot, round))
  claim never panics

  i16.wrap(@last_group[slot / 4][slot % 4 * 8 + lane_of(round)]) - @lanes.bias
}

// Fills `out`, carrying on from the last call, and returns how many rounds that was.
//
// It needs exactly one buffer from each converter, in the order of their numbers. Each must start
// at `first` and have a sample for every round, and those must fill a window. Otherwise it returns
// none, and changes nothing.
pub inline fn Weaver.weave(edit self, buffers: [Buffer], first: Size, edit out: [Sample]) -> Size? {
  proved require out.size % @count == 0

  claim (result is not none) == (old self).can_weave(buffers, first, out.size / @count)
  claim if result is some(rounds) {
    rounds * @count == out.size and @has_woven(old self, buffers, out)
  } else {
    identical(self, old self) and out == old out
  }

  claim never panics
  claim terminates

  if @locations.spans_three_bytes {
    @weave_codes<3>(buffers, first, edit out)
  } else {
    @weave_codes<2>(buffers, first, edit out)
  }
}

pub spec fn Weaver.can_weave(self, buffers: [Buffer], first: Int, rounds: Int) -> Bool {
  size = (@locations.skipped_bits + rounds * @bits + 7) / 8
  buffers.size == @count and size >= window_size and @has_sources(buffers, first, size)
}

spec fn Weaver.has_sources(self, buffers: [Buffer], first: Int, size: Int) -> Bool {
  require buffers.size == @count

  every slot in 0..@count {
    buffer = buffers[@converters[slot]]
    buffer.converter == @converters[slot] and buffer.first == first and buffer.bytes.size >= size
  }
}

// Each slot is a queue, of the codes that are waiting and then those in its converter's buffer.
pub spec fn Weaver.queued(self, buffers: [Buffer], slot: Int, index: Int) -> i16 {
  opaque

  require 0 <= slot < @count, buffers.size == @count, index >= 0

  wait = wait_of(@calibration, slot)
  if index < wait { return @waiting_code(slot, index) }
  start = @locations.first_bits[slot] + (index - wait) * @bits
  code_at_bit(@calibration.format, buffers[@converters[slot]].bytes, start)
}

pub spec fn Weaver.waits_like(self, other: Weaver) -> Bool {
  identical(self, Weaver { ..other, locations: @locations })
}

// Says whether `out` took turns from the fronts of the queues, and the rest of them is now waiting.
pub spec fn Weaver.has_woven(self, before: Weaver, buffers: [Buffer], out: [Sample]) -> Bool {
  identical(self, Weaver { ..before, last_group: @last_group })
    and buffers.size == @count
    and before.has_written(buffers, out, out.size)
    and before.carries(buffers, @last_group, out.size / @count)
}

// `span` is the most bytes that a code touches.
inline fn Weaver.weave_codes<span>(
  edit self,
  buffers: [Buffer],
  first: Size,
  edit out: [Sample],
) -> Size? {
  match @count {
    8 => @weave_rows<span, 8, 2, 32>(buffers, first, edit out)
    7 => @weave_rows<span, 7, 2, 32>(buffers, first, edit out)
    6 => @weave_rows<span, 6, 2, 32>(buffers, first, edit out)
    5 => @weave_rows<span, 5, 2, 32>(buffers, first, edit out)
    4 => @weave_rows<span, 4, 1, 32>(buffers, first, edit out)
    3 => @weave_rows<span, 3, 1, 32>(buffers, first, edit out)
    2 => @weave_rows<span, 2, 1, 16>(buffers, first, edit out)
  }
}

// The slots take up `rows` vectors of `lanes` lanes. Rows of 32 also get a version for AVX-512.
simd fn Weaver.weave_rows<span, count, rows, lanes>(
  edit self,
  buffers: [Buffer],
  first: Size,
  edit out: [Sample],
) -> Size? {
  proved require count == @count, (span == 3) == @locations.spans_three_bytes
  proved require out.size % count == 0

  claim (result is not none) == (old self).can_weave(buffers, first, out.size / count)
  claim if result is some(rounds) {
    rounds * count == out.size and @has_woven(old self, buffers, out)
  } else {
    identical(self, old self) and out == old out
  }

  claim never panics
  claim terminates

  (rounds, bits) = (out.size / count, @bits)
  size = (@locations.skipped_bits + rounds * bits + 7) >> 3
  if buffers.size != count or size < window_size { return none }
  sources = try @sources_in<count>(buffers, first, size)
  var last = [[u16(0); lanes]; rows]
  for row in 0..rows {
    for k in 0..lanes { last[row][k] = @last_group[row][k] }
  }

  proof carries_at_first(self, buffers, last)

  // For speed, `weave_next` is inlined three times. Each copy knows whether its group is whole and
  // which window it's in, so the loop has no test or shuffle for either.
  block: ProofOnly<[Buffer]> = proof_only(buffers)
  tail = size - window_size
  var at: Size = 0, done: Size = 0
  while at <= tail {
    invariant done % (8 * count) == 0 and done <= out.size and 8 * at == done / count * bits
    invariant @has_reached(buffers, last, out, done)

    for slot in 0..count { sources[slot].prefetch(at + prefetch_distance) }
    @weave_next<span, count, rows, lanes>(8, block, sources, at, none, edit last, edit out, done)
    at += bits
    done += 8 * count
  }

  // Less than a window is left, so the rest is read from the one that ends with the buffers.
  proof window_has_a_group(@locations.skipped_bits, bits, rounds, done / count, at)
  if done + 8 * count <= out.size {
    @weave_next<span, count, rows, lanes>(8, block, sources, at, tail, edit last, edit out, done)
    at += bits
    prove rounds - rounds % 8 == done / count + 8
  }

  left = rounds % 8
  if left > 0 {
    done = (rounds - left) * count
    @weave_next<span, count, rows, lanes>(left, block, sources, at, tail, edit last, edit out, done)
  }

  prove @has_reached(buffers, last, out, out.size)
  spec start = self
  for row in 0..rows {
    for k in 0..lanes { @last_group[row][k] = last[row][k] }
  }

  proof carries_a_copy(start, buffers, last, @last_group, rounds)
  rounds
}

// The first `size` bytes of each slot's buffer, or none unless each starts at `first` and has them.
inline fn Weaver.sources_in<count>(
  self,
  buffers: [Buffer],
  first: Size,
  size: Size,
) -> [[u8]; count]? {
  proved require count == @count, buffers.size == count

  claim (result is not none) == @has_sources(buffers, first, size)
  claim if result is some(sources) {
    every slot in 0..count { sources[slot] == buffers[@converters[slot]].bytes[..size] }
  }

  var sources = [buffers[0].bytes; count]
  for slot in 0..count {
    invariant every earlier in 0..slot {
      buffer = buffers[@converters[earlier]]
      buffer.converter == @converters[earlier]
        and buffer.first == first
        and buffer.bytes.size >= size
        and sources[earlier] == buffer.bytes[..size]
    }

    buffer = buffers[@converters[slot]]
    if buffer.converter != @converters[slot] or buffer.first != first { return none }
    if buffer.bytes.size < size { return none }
    sources[slot] = buffer.bytes[..size]
  }

  sources
}

// Weaves the next `rounds` rounds, which are a group or the start of one, into `out` after the
// samples that are `done`. They start at byte `at` of each source, and so does the window that
// they're read from, unless `tail` gives the start of the sources' last window instead.
inline fn Weaver.weave_next<span, count, rows, lanes>(
  self,
  rounds: Size,
  buffers: ProofOnly<[Buffer]>,
  sources: [[u8]; count],
  at: Size,
  tail: Size?,
  edit last: [[u16; lanes]; rows],
  edit out: [Sample],
  done: Size,
) {
  proved require count == @count, (span == 3) == @locations.spans_three_bytes
  proved require rounds <= 8, done % count == 0, done + rounds * count <= out.size
  proved require @are_cut_from(sources, buffers, out.size / count)
  proved require 8 * at == done / count * @bits, @has_window(out.size / count, at, tail)
  proved require @has_reached(buffers, last, out, done)

  claim @has_reached(buffers, last, out, done + rounds * count)

  window = tail else at
  inset: Int? = if tail is none { none } else { at - window }
  group = @unpack<span, count, rows, lanes>(sources, window, inset)
  spec (before, earlier, total, round) = (out, last, out.size / count, done / count)
  proof reads_group(self, buffers, sources, total, group, window, inset else 0, round, rounds)
  if rounds == 8 {
    @emit<count, rows, lanes>(last, group, edit out[done..done + 8 * count])
    last = copy group
  } else {
    var samples = [Sample(0); 8 * count]
    @emit<count, rows, lanes>(last, group, edit samples)
    copy_rounds<count>(samples, rounds, edit out[done..])
    @regroup<rows, lanes>(edit last, group, rounds)
    proof carries_part_of_a_group(self, buffers, earlier, group, last, round, rounds)
  }

  proof writes_rounds<count, rows, lanes>(self, buffers, earlier, group, before, out, done, rounds)
}

inline fn copy_rounds<count>(
  samples: [Sample; 8 * count],
  rounds: RoundInGroup,
  edit out: [Sample],
) {
  proved require rounds * count <= out.size

  claim every at in 0..rounds * count { out[at] == samples[at] }

  for round in 0..rounds {
    for k in 0..count { out[round * count + k] = samples[round * count + k] }
  }
}

// Reads a group from each source's window at `at`. It starts `inset` bytes into the window, if any.
inline fn Weaver.unpack<span, count, rows, lanes>(
  self,
  sources: [[u8]; count],
  at: Size,
  inset: Int?,
) -> [[u16; lanes]; rows] {
  proved require every slot in 0..count { at + window_size <= sources[slot].size }
  proved require (span == 3) == @locations.spans_three_bytes, (inset else 0) >= 0

  claim @lanes.holds_all(result)
  claim every row in 0..rows {
    every k in 0..lanes {
      4 * row + k / 8 >= count
        or @has_found(result[row][k], row, k, sources[4 * row + k / 8], at, inset else 0)
    }
  }

  var group = [[u16(0); lanes]; rows]
  for row in 0..rows {
    var windows = [u8(0); 2 * lanes]
    for part in 0..lanes / 8 {
      invariant every k in 0..window_size * part {
        4 * row + k / 16 >= count or windows[k] == sources[4 * row + k / 16][at + k % 16]
      }

      if 4 * row + part < count {
        window = sources[4 * row + part][at..at + window_size]
        for k in 0..window_size { windows[window_size * part + k] = window[k] }
      }
    }

    group[row] = @unpack_row<span, lanes>(row, windows, inset)
    prove every k in 0..lanes {
      4 * row + k / 8 >= count
        or @has_found(group[row][k], row, k, sources[4 * row + k / 8], at, inset else 0)
    } by {
      if 4 * row + k / 8 < count {
        finds_its_code(self, row, k, windows, sources[4 * row + k / 8], at, inset else 0)
      }
    }
  }

  group
}

inline fn Weaver.unpack_row<span, lanes>(
  self,
  row: Row,
  windows: [u8; 2 * lanes],
  inset: Int?,
) -> [u16; lanes] {
  proved require (span == 3) == @locations.spans_three_bytes

  claim every k in 0..lanes {
    result[k] == @unpacked(row, k, windows, inset else 0) and @lanes.holds(result[k])
  }

  // A pick only wraps around if its byte is outside the code, or the code is past the last round.
  var picks = [u8(0); 2 * lanes]
  for k in 0..2 * lanes { picks[k] = @locations.picks[row][k] }
  if inset is some(distance) { picks = advanced(picks, distance) }
  var words = pick_words<lanes>(windows, picks)
  prove every k in 0..lanes { words[k] == @locations.word(row, k, windows, inset else 0) }
  if span == 2 {
    for k in 0..lanes { words[k] >>= Int(@locations.shifts[row][k]) }
  } else {
    upper = pick_words<lanes>(windows, advanced(picks, 2))
    prove every k in 0..lanes {
      upper[k] == @locations.word(row, k, windows, (inset else 0) + 2)
    }

    for k in 0..lanes {
      words[k] = u16((u32(words[k]) * u32(@locations.scales[row][k])) >> 16)
    }

    for k in 0..lanes { words[k] |= upper[k] *% @locations.scales[row][k] }
  }

  for k in 0..lanes { words[k] = (words[k] ^ @lanes.flip) & @lanes.field_mask }
  words
}

// Writes the eight rounds that are due once `group` has followed `last`.
inline fn Weaver.emit<count, rows, lanes>(
  self,
  last: [[u16; lanes]; rows],
  group: [[u16; lanes]; rows],
  edit out: [Sample],
) {
  require out.size == 8 * count
  proved require count == @count, @lanes.holds_all(last), @lanes.holds_all(group)

  // Each one is the model's sample, so its correction doesn't wrap around, and its mark is right.
  claim every at in 0..8 * count {
    out[at] == @sample_in(at % count, @due(last, group, at % count, at / count))
  }

  var due = [[u32(0); lanes / 2]; rows]
  for row in 0..rows {
    due[row] = as_pairs(@due_in_row<lanes>(row, last[row], group[row]))
  }

  prove every slot in 0..count {
    every round in 0..4 {
      due[slot / 4][slot % 4 * 4 + round]
        == pair_of(@due(last, group, slot, round), @due(last, group, slot, round + 4))
    }
  }

  for row in 0..rows {
    // Pairs that are past the end of the four rounds are never stored.
    var pairs = [u32(0); lanes / 2]
    for k in 0..lanes / 2 {
      (round, slot) = ((16 * row + k) / count % 4, (16 * row + k) % count)
      pairs[k] = due[slot / 4][slot % 4 * 4 + round]
    }

    codes = as_words<lanes>(pairs)
    marks = as_pairs(@lanes.marks(codes))
    for half in 0..2 {
      invariant every at in 0..8 * count {
        if at % (4 * count) < 16 * row
            or (at % (4 * count) < 16 * row + 16 and at < 4 * count * half) {
          out[at] == @sample_in(at % count, @due(last, group, at % count, at / count))
        }
      }

      samples = @corrected<count, lanes>(row, codes, marks, half)
      start = 4 * count * half + 16 * row
      prove every k in 0..lanes / 2 {
        if 16 * row + k < 4 * count {
          samples[k] == @sample_in(
            (start + k) % count,
            @due(last, group, (start + k) % count, (start + k) / count),
          )
        }
      }

      if 16 * row + lanes / 2 <= 4 * count {
        for k in 0..lanes / 2 { out[start + k] = samples[k] }
      } else {
        for k in 0..4 * count % 16 { out[start + k] = samples[k] }
      }
    }
  }
}

inline fn Weaver.due_in_row<lanes>(
  self,
  row: Row,
  last: [u16; lanes],
  group: [u16; lanes],
) -> [u16; lanes] {
  claim every k in 0..lanes {
    if 4 * row + k / 8 < @count {
      result[k]
        == if round_in(k) < wait_of(@calibration, 4 * row + k / 8) { last[k] } else { group[k] }
    }
  }

  var codes = [u16(0); lanes]
  for k in 0..lanes {
    codes[k] = group[k] ^ ((group[k] ^ last[k]) & @delays.waits[row][k])
  }

  codes
}

// The samples for one half of each of a row's pairs.
inline fn Weaver.corrected<count, lanes>(
  self,
  row: Row,
  codes: [u16; lanes],
  marks: [u32; lanes / 2],
  half: Half,
) -> [Sample; lanes / 2] {
  proved require count == @count
  proved require every k in 0..lanes / 2 {
    marks[k] == pair_of(@lanes.mark(codes[2 * k]), @lanes.mark(codes[2 * k + 1]))
  }

  claim every k in 0..lanes / 2 {
    if @lanes.holds(codes[2 * k + half]) {
      result[k] == @sample_in((16 * row + k) % count, codes[2 * k + half])
    }
  }

  // With eight slots, the rows' corrections are alike, and sharing them saves registers.
  shared_row = if count == 8 { 0 } else { row }
  sums = @corrections[shared_row].apply(codes, half)
  var samples = [Sample(0); lanes / 2]
  for k in 0..lanes / 2 { samples[k] = @marked(sums[k], marks[k], half) }
  prove every k in 0..lanes / 2 {
    if @lanes.holds(codes[2 * k + half]) {
      samples[k] == @sample_in((16 * shared_row + k) % count, codes[2 * k + half])
    }
  } by {
    corrects_like_the_formula(self, shared_row, k, half, codes[2 * k], codes[2 * k + 1])
  }

  samples
}

inline fn Weaver.marked(self, sum: i32, marks: u32, half: Half) -> Sample {
  mark = i32.wrap(marks >> (16 * half))
  Sample(mark ^ ((mark ^ sum) & @level_mask))
}

inline fn LaneFormat.marks<lanes>(self, codes: [u16; lanes]) -> [u16; lanes] {
  claim every k in 0..lanes { result[k] == @mark(codes[k]) }

  var marks = [u16(0); lanes]
  for k in 0..lanes { marks[k] = @mark(codes[k]) }
  marks
}

// Counting up from the highest code wraps around to the lowest, so those two come out as 0 and 1.
inline fn LaneFormat.mark(self, code: u16) -> u16 {
  u16(clipped_bit).saturating_sub((code -% @biased_max_code) & (@field_mask & ~1))
}

// Does what `Correction.rounded` does, to one half of each pair. The limits on a Correction keep
// the sums in range, and only sums that wrap compile to a multiply-add of pairs.
inline fn RowCorrection.apply<lanes>(self, codes: [u16; lanes], half: Half) -> [i32; lanes / 2] {
  claim every k in 0..lanes / 2 { result[k] == @sum(k, half, codes[2 * k], codes[2 * k + 1]) }

  var sums = [i32(0); lanes / 2], signed = [i16(0); lanes]
  for k in 0..lanes { signed[k] = i16.wrap(codes[k]) }
  for k in 0..lanes / 2 { sums[k] = @offsets[k] }
  for part in 0..2 {
    var gains = [i16(0); lanes]
    for k in 0..lanes { gains[k] = @gains[half][part][k] }
    for k in 0..lanes / 2 {
      sums[k] = sums[k] +% (
        i32(signed[2 * k]) * i32(gains[2 * k]) +% i32(signed[2 * k + 1]) * i32(gains[2 * k + 1])
      )
    }
  }

  sums
}

// After a group that only had `rounds` rounds, makes `last` what it would be if the newest eight
// rounds had been a group.
inline fn Weaver.regroup<rows, lanes>(
  self,
  edit last: [[u16; lanes]; rows],
  group: [[u16; lanes]; rows],
  rounds: RoundInGroup,
) {
  proved require @lanes.holds_all(last), @lanes.holds_all(group)

  claim @lanes.holds_all(last)
  claim every row in 0..rows {
    every k in 0..lanes {
      last[row][k] == @newest(old last, group, rounds, row, rotated(k, rounds))
    }
  }

  for row in 0..rows {
    var newest = [u16(0); lanes]
    for k in 0..lanes {
      newest[k] = if @delays.indexes[row][k] < u16(rounds) { group[row][k] } else { last[row][k] }
    }

    last[row] = rotate(newest, rounds)
  }
}

// Moves each of a row's codes this many rounds earlier, around its slot's eight lanes.
inline fn rotate<lanes>(codes: [u16; lanes], rounds: RoundInGroup) -> [u16; lanes] {
  claim every k in 0..lanes { result[k] == codes[rotated(k, rounds)] }

  var picks = [u8(0); 2 * lanes]
  for k in 0..2 * lanes { picks[k] = rotations[rounds][k] }
  prove every k in 0..lanes {
    picks[2 * k] == 2 * (rotated(k, rounds) % 8) and picks[2 * k + 1] == picks[2 * k] + 1
  } by {
    rotations_are_right(rounds, k)
  }

  pick_words<lanes>(as_bytes(codes), picks)
}

// The picks that `rotate` uses, for each number of rounds.
const rotations: [[u8; 64]; 8] = all_rotations()

fn all_rotations() -> [[u8; 64]; 8] {
  var picks = [[u8(0); 64]; 8]
  for rounds in 0..8 {
    for round in 0..8 {
      for window in 0..64 by window_size {
        for byte in 0..2 {
          picks[rounds][window + 2 * lane_of(round) + byte] =
            u8(2 * lane_of((round + rounds) % 8) + byte)
        }
      }
    }
  }

  picks
}
