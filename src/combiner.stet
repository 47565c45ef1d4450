// Turns live blocks into the combined stream.
//
// The caller's blocks set the pace, and a sample's own number sets its place. Nothing depends on
// how much a converter has delivered, which is why a stall can't shift anything.
//
// While every converter delivers, a Weaver does the work in one pass. Whatever it can't take, such
// as a stall, goes through a delay line for each converter. If there are skews, a Retimer then
// takes them out of whatever those two have made.

part proofs/combiner, proofs/handover

import ./calibration { Calibration, each_converter_has_a_turn, max_converters, reach }
import ./delivery { BlockError, check_buffers }
import ./interleave { interleave }
import ./model {
  code_at_bit, delivered, end_of, has_sample, is_acceptable, is_delivered, lag_of, retimed,
  sample_for, wait_of, weights_of,
}
import ./packing { BitInByte, Bits, Buffer, Format }
import ./retimer { Retimer }
import ./sample { Sample, hole }
import ./unpack { unpack }
import ./vectors { window_size }
import ./weaver { Weaver, fit_their_windows, max_wait }
import ./weights { taps }

// The delay lines take this many rounds at a time, which stay in the first-level cache. If there's
// a weaver, they take fewer, so that it gets the work back soon after a stall.
const long_tile = 512
const short_tile = 128

// In the middle of a block, a shorter run than this isn't worth handing to the weaver.
const min_run = 48

// A sample's number is a Size, so a shot can't be longer. At a billion rounds a second, that's two
// years.
const max_rounds = Size.largest()

// It can't be copied, since a copy would give the samples that are waiting a second time.
pub unique type Combiner {
  internal readonly calibration: Calibration,
  longest_delay: Size,
  // The sample number that the next block starts at.
  pub readonly next: Size = 0,
  // A delay line for each slot, `stride` apart. They're all read at `head`, and a converter writes
  // ahead of that by as many rounds as it has to wait for the most delayed one.
  lines: List<Sample>,
  stride: Size,
  head: Size = 0,
  tile_rounds: Size,
  weaver: Weaver?,
  // Whether the samples that are waiting are in the weaver, and not in the lines.
  is_weaving: Bool = false,
  retimer: Box<Retimer>?,
}
  claim @longest_delay == @calibration.longest_delay()
    and @lines.size == @stride * @calibration.order.size
  claim @tile_rounds > 0
    and 2 * @longest_delay + @tile_rounds <= @stride
    and @head <= @longest_delay + @tile_rounds
  claim if @weaver is some(weaver) {
    identical(weaver.calibration, @calibration)
  } else {
    not @is_weaving
  }
  claim if @retimer is some(retimer) {
    @calibration.has_skews() and identical(retimer.calibration, @calibration)
  } else {
    not @calibration.has_skews()
  }

// One of the samples that a slot is holding back, wherever they're kept.
pub spec fn Combiner.waiting(self, slot: Int, round: Int) -> Sample {
  require 0 <= slot < @calibration.order.size, 0 <= round < wait_of(@calibration, slot)

  if @is_weaving and @weaver is some(weaver) {
    code = weaver.waiting_code(slot, round)
    sample_for(@calibration.format, @calibration.order[slot].correction, code)
  } else {
    in_line(@lines, @stride, slot, @head + round)
  }
}

// Each slot is a queue, of the samples that are waiting and then those from number `next` on.
pub spec fn Combiner.queued(self, buffers: [Buffer], slot: Int, round: Int) -> Sample {
  require 0 <= slot < @calibration.order.size, round >= 0

  wait = wait_of(@calibration, slot)
  if round < wait {
    @waiting(slot, round)
  } else {
    delivered(@calibration, buffers, slot, @next + round - wait)
  }
}

// The samples that have left the queues, and are kept to take out the skews.
pub spec fn Combiner.held(self) -> [Sample] {
  claim result.size == if @calibration.has_skews() { lag_of(@calibration) + reach } else { 0 }

  if @retimer is some(retimer) { retimer.held() } else { [] }
}

// Those samples, and then the fronts of the queues in firing order.
pub spec fn Combiner.lined_up(self, buffers: [Buffer], index: Int) -> Sample {
  require index >= 0

  (at, count) = (index - @held().size, @calibration.order.size)
  if at < 0 { @held()[index] } else { @queued(buffers, at % count, at / count) }
}

// The sample that comes out at this place in the next block.
pub spec fn Combiner.due(self, buffers: [Buffer], at: Int) -> Sample {
  opaque

  require at >= 0

  if not @calibration.has_skews() { return @lined_up(buffers, at) }
  retimed(
    weights_of(@calibration, at),
    range_list(0, taps).map(tap => @lined_up(buffers, at + tap)),
  )
}

// Says whether `out` is the samples that were due, and those that follow are now held or waiting.
pub spec fn Combiner.has_combined(
  self,
  before: Combiner,
  buffers: [Buffer],
  out: [Sample],
) -> Bool {
  rounds = out.size / before.calibration.order.size
  identical(@calibration, before.calibration)
    and @next == before.next + rounds
    and (every at in 0..out.size { out[at] == before.due(buffers, at) })
    and (every at, sample in @held() { sample == before.lined_up(buffers, out.size + at) })
    and every slot in 0..@calibration.order.size {
      every round in 0..wait_of(@calibration, slot) {
        @waiting(slot, round) == before.queued(buffers, slot, rounds + round)
      }
    }
}

// Says whether `out` starts with this many rounds from the fronts of the queues, in firing order,
// and the samples that follow those are now waiting.
spec fn Combiner.has_advanced(
  self,
  before: Combiner,
  buffers: [Buffer],
  out: [Sample],
  rounds: Int,
) -> Bool {
  opaque

  count = before.calibration.order.size
  identical(@calibration, before.calibration)
    and 0 <= rounds
    and @next == before.next + rounds
    and rounds * count <= out.size
    and (every at in 0..rounds * count {
      out[at] == before.queued(buffers, at % count, at / count)
    })
    and every slot in 0..count {
      every round in 0..wait_of(@calibration, slot) {
        @waiting(slot, round) == before.queued(buffers, slot, rounds + round)
      }
    }
}

// Starts a stream at sample number 0.
pub fn Combiner.new(take calibration: Calibration) -> Combiner {
  claim identical(result.calibration, calibration) and result.next == 0
  claim every slot in 0..calibration.order.size {
    every round in 0..wait_of(calibration, slot) { result.waiting(slot, round) == hole }
  }

  claim every sample in result.held() { sample == hole }

  longest_delay = calibration.longest_delay()
  weaver = Weaver.of(calibration)
  tile_rounds = if weaver is none { long_tile } else { short_tile }
  stride = (2 * longest_delay + tile_rounds).round_up(8)
  lines = List.filled(stride * calibration.order.size, hole)
  retimer = if calibration.has_skews() { Box.of(Retimer(calibration)) } else { none }
  Combiner { calibration, longest_delay, lines, stride, tile_rounds, weaver, retimer }
}

// Takes the next `rounds` sample numbers from the buffers, and returns one sample for each
// converter in each round. A sample that no buffer has becomes a hole.
//
// A converter may have any number of buffers, in order. Whatever they hold outside this block isn't
// used or kept, so pass a long buffer again with each block that it reaches.
pub fn Combiner.combine(edit self, rounds: Size, buffers: [Buffer]) -> List<Sample>
    fails BlockError {
  require rounds * @calibration.order.size <= Size.max_items(), @next + rounds <= max_rounds

  claim succeeds == is_acceptable(old @calibration, buffers)
  claim if fails error {
    error.is_true_of(old @calibration.format, old @calibration.order.size, buffers)
  }

  claim if succeeds {
    result.size == rounds * @calibration.order.size and @has_combined(old self, buffers, result)
  } else {
    identical(self, old self)
  }

  claim identical(@calibration, old @calibration)
  claim never panics
  claim terminates

  // Zeros are the quickest to fill a list with, and every one is overwritten.
  var out = List.filled(rounds * @calibration.order.size, Sample(0))
  @combine_into(buffers, edit out)
  out
}

// Does what `combine` does without allocating, for as many rounds as fill `out`.
pub fn Combiner.combine_into(edit self, buffers: [Buffer], edit out: [Sample]) fails BlockError {
  require out.size % @calibration.order.size == 0
  require @next + out.size / @calibration.order.size <= max_rounds

  claim succeeds == is_acceptable(old @calibration, buffers)
  claim if fails error {
    error.is_true_of(old @calibration.format, old @calibration.order.size, buffers)
  }

  claim if succeeds { @has_combined(old self, buffers, out) }
  claim if fails { identical(self, old self) and out == old out }
  claim identical(@calibration, old @calibration)
  claim never allocates
  claim never panics
  claim terminates

  @align(buffers, edit out)
  spec (middle, aligned) = (self, out)
  if edit @retimer is some(retimer) { retimer.retime(edit out) }
  proof combines(old self, middle, self, buffers, aligned, out)
}

// Returns the samples that are still waiting for later ones, at the end of a shot. The next block
// then starts a new shot, at sample number 0.
pub fn Combiner.finish(edit self) -> List<Sample> {
  require @next + @calibration.latency() <= max_rounds

  claim result.size == @calibration.latency() * @calibration.order.size
  claim every at in 0..result.size { result[at] == (old self).due([], at) }

  // Nothing of the finished shot is left to come out in the next.
  claim identical(self, Combiner(old @calibration))
  claim never panics
  claim terminates

  rest = @combine(@calibration.latency(), []) catch _ { never }
  self = Combiner(@calibration)
  rest
}

// Fills `out` with the corrected samples in firing order, as if there were no skews.
inline fn Combiner.align(edit self, buffers: [Buffer], edit out: [Sample]) fails BlockError {
  require out.size % @calibration.order.size == 0
  require @next + out.size / @calibration.order.size <= max_rounds

  claim succeeds == is_acceptable(old @calibration, buffers)
  claim if fails error {
    error.is_true_of(old @calibration.format, old @calibration.order.size, buffers)
  }

  claim if succeeds {
    @has_advanced(old self, buffers, out, out.size / old @calibration.order.size)
  }

  claim if fails { identical(self, old self) and out == old out }
  claim identical(@calibration, old @calibration) and identical(@retimer, old @retimer)
  claim never panics
  claim terminates

  // The weaver only accepts one buffer from each converter, and such a block is never refused.
  if @is_weaving and edit @weaver is some(weaver) and weaver.locations.skipped_bits == 0 {
    spec start = weaver
    if weaver.weave(buffers, @next, edit out) is some(rounds) {
      spec end = weaver
      @next += rounds
      proof is_its_own_run(start, buffers, old @next, rounds)
      proof run_advances(old self, self, start, end, buffers, buffers, out, out, rounds)
      return
    }
  }

  check_buffers(@calibration.format, @calibration.order.size, buffers)
  @combine_in_parts(buffers, edit out)
}

// For each slot, how many of the block's buffers it has finished with.
type Cursors = [Size; max_converters]

// Each part of a block has at least one round, so the block comes to an end.
type SomeRounds = Size where it > 0

fn Combiner.combine_in_parts(edit self, buffers: [Buffer], edit out: [Sample]) {
  spec count = old @calibration.order.size

  proved require @is_ready(buffers, [0; max_converters], out)

  claim @has_advanced(old self, buffers, out, out.size / count)
    and identical(@calibration, old @calibration)
  claim never panics
  claim terminates

  var cursors: Cursors = [0; max_converters], done: Size = 0
  while done < out.size {
    // The parts so far have done what a single one would.
    invariant @has_advanced(old self, buffers, out, @next - old @next)
    invariant done <= out.size and done == (@next - old @next) * count
    decreases out.size - done

    spec (middle, earlier) = (self, out)
    rounds = @weave_run(buffers, edit cursors, edit out[done..])
      else @combine_tile(buffers, edit cursors, edit out[done..])
    proof advances_twice(old self, middle, self, buffers, earlier, out, rounds)
    done += rounds * @calibration.order.size
  }
}

// Weaves the start of `out`, up to where the first of the converters' buffers ends. Returns how
// many rounds that was, or none if it's too few.
fn Combiner.weave_run(
  edit self,
  buffers: [Buffer],
  edit cursors: Cursors,
  edit out: [Sample],
) -> SomeRounds? {
  proved require @is_ready(buffers, cursors, out)

  claim identical(@calibration, old @calibration)
    and are_past(@calibration, buffers, cursors, @next)
  claim if result is some(rounds) {
    @has_advanced(old self, buffers, out, rounds)
  } else {
    identical(self, old self)
  }

  claim never panics
  claim terminates

  edit weaver = @weaver else return none
  (bits, count) = (@calibration.format.bits, @calibration.order.size)
  if out.size * bits < 8 * window_size * count { return none }

  var run = [Buffer { converter: 0, first: 0, bytes: [] }; max_converters], size = Size.largest()
  var first_bits: [BitInByte; max_converters] = [0; max_converters], skipped_bits: BitInByte = 0
  for slot, turn in @calibration.order {
    invariant fit_their_windows(first_bits, bits)
      and are_past(@calibration, buffers, cursors, @next)
    invariant every any_slot in 0..max_converters { first_bits[any_slot] <= skipped_bits }
    invariant every done in 0..slot {
      converter = @calibration.order[done].converter
      run[converter].converter == converter
        and run[converter].first == @next
        and run[converter].bytes.size >= size
        and reads_on(@calibration, buffers, done, @next, run[converter].bytes, first_bits[done])
    }

    buffer = buffers[try find_sample(@calibration, slot, buffers, @next, edit cursors[slot])]
    start = (@next - buffer.first) * bits
    proof cut_reads_on(@calibration, buffers, slot, cursors[slot], @next)
    run[turn.converter] = Buffer { ..buffer, first: @next, bytes: buffer.bytes[start / 8..] }
    size = min(size, buffer.bytes.size - start / 8)
    first_bits[slot] = start % 8
    skipped_bits = max(skipped_bits, start % 8)
  }

  rounds = min(out.size / count, (size * 8 - skipped_bits) / bits)
  if rounds < min(out.size / count, min_run) { return none }
  proof run_fills_a_window(out.size, count, bits, size * 8 - skipped_bits, rounds)
  weaver.skip_bits(first_bits)
  spec start = weaver
  prove start.can_weave(run[..count], @next, rounds)
  _ = weaver.weave(run[..count], @next, edit out[..rounds * count]) else never
  spec (end, woven) = (weaver, out[..rounds * count])
  if not @is_weaving { @drain_lines(edit out) }
  @next += rounds
  proof run_advances(old self, self, start, end, buffers, run[..count], woven, out, rounds)
  rounds
}

// Returns the index of the buffer that holds a slot's sample, if one does.
fn find_sample(
  calibration: Calibration,
  slot: Size,
  buffers: [Buffer],
  number: Size,
  edit cursor: Size,
) -> Size? {
  require slot < calibration.order.size
  proved require is_past(calibration, buffers, slot, cursor, number)

  claim is_past(calibration, buffers, slot, cursor, number)
  claim if result is some(index) { index == cursor and index < buffers.size }
  claim if result is some(index) {
    has_sample(calibration.format, buffers[index], calibration.order[slot].converter, number)
  }

  claim never panics
  claim terminates

  (bits, converter) = (calibration.format.bits, calibration.order[slot].converter)
  while buffers.get(cursor) is some(buffer) {
    index = number - buffer.first
    if buffer.converter == converter and (max(index, 0) + 1) * bits <= buffer.bytes.size * 8 {
      return if index >= 0 { cursor } else { none }
    }

    cursor += 1
  }

  none
}

// Hands over to the weaver, which has begun `out` without the samples that waited in the lines.
fn Combiner.drain_lines(edit self, edit out: [Sample]) {
  spec count = old @calibration.order.size

  proved require not @is_weaving, @weaver is not none, max_wait * count <= out.size

  claim identical(self, Combiner { ..old self, is_weaving: true })
  claim every at in 0..out.size {
    out[at]
      == if at / count < wait_of(@calibration, at % count) {
        in_line(@lines, @stride, at % count, @head + at / count)
      } else {
        (old out)[at]
      }
  }

  claim never panics

  for slot, turn in @calibration.order {
    prove wait_of(@calibration, slot) <= max_wait
    for round, sample in @lines[slot * @stride + @head..][..@longest_delay - turn.delay] {
      invariant @has_drained(old out, out, slot, round)

      out[round * @calibration.order.size + slot] = sample
    }
  }

  @is_weaving = true
}

// Takes the waiting samples back from the weaver.
fn Combiner.refill_lines(edit self) {
  proved require @is_weaving

  claim @waits_like(old self) and not @is_weaving and @head == 0
  claim never panics

  weaver = @weaver else never
  for slot, turn in @calibration.order {
    invariant every done in 0..slot { (old self).is_kept_in(@lines, done, 0) }

    edit line = @lines[slot * @stride..][..@longest_delay - turn.delay]
    for round in 0..line.size {
      invariant every done in 0..round { line[done] == (old self).waiting(slot, done) }

      code = weaver.waiting_code(slot, round)
      line[round] = turn.correction.apply(code, @calibration.format.is_clipped(code))
      proof unfold sample_for(@calibration.format, turn.correction, code)
    }
  }

  @head = 0
  @is_weaving = false
}

// Fills up to a tile at the start of `out` through the lines, and returns how many rounds that was.
fn Combiner.combine_tile(
  edit self,
  buffers: [Buffer],
  edit cursors: Cursors,
  edit out: [Sample],
) -> SomeRounds {
  proved require @is_ready(buffers, cursors, out), out.size > 0

  claim @has_advanced(old self, buffers, out, result)
    and are_past(@calibration, buffers, cursors, @next)
  claim never panics
  claim terminates

  count = @calibration.order.size
  rounds = min(@tile_rounds, out.size / count)
  if @is_weaving { @refill_lines() }
  if @head > @longest_delay { @rewind() }
  @fill_lines(rounds, buffers, edit cursors)
  interleave(@lines[@head..], @stride, count, edit out[..rounds * count])
  @head += rounds
  @next += rounds
  rounds
}

// Moves the waiting samples back to the start of their lines. That's done at most once in
// `longest_delay` rounds, so a long delay doesn't slow down short blocks.
fn Combiner.rewind(edit self) {
  proved require not @is_weaving

  claim @waits_like(old self) and not @is_weaving and @head == 0
  claim never panics

  for slot, turn in @calibration.order {
    @lines.copy_items(slot * @stride + @head, slot * @stride, @longest_delay - turn.delay)
  }

  @head = 0
}

// Adds the next `rounds` samples to each line, behind those that are waiting.
inline fn Combiner.fill_lines(edit self, rounds: Size, buffers: [Buffer], edit cursors: Cursors) {
  proved require not @is_weaving, @head <= @longest_delay, rounds <= @tile_rounds
  proved require is_acceptable(@calibration, buffers),
    are_past(@calibration, buffers, cursors, @next)

  claim identical(self, Combiner { ..old self, lines: @lines })
  claim are_past(@calibration, buffers, cursors, @next + rounds)
  claim every slot in 0..@calibration.order.size {
    (old self).is_queued_in(@lines, buffers, slot, rounds)
  }

  claim never panics
  claim terminates

  for slot, turn in @calibration.order {
    invariant every at in slot * @stride..@lines.size { @lines[at] == (old @lines)[at] }

    invariant every done in 0..slot { (old self).is_queued_in(@lines, buffers, done, rounds) }

    edit line = @lines[slot * @stride + @head + @longest_delay - turn.delay..][..rounds]
    fill_line(@calibration, slot, @next, buffers, edit cursors[slot], edit line)
  }
}

// Fills `line` with a slot's samples from number `first` on. `cursor` skips the buffers that it has
// finished with.
fn fill_line(
  calibration: Calibration,
  slot: Size,
  first: Size,
  buffers: [Buffer],
  edit cursor: Size,
  edit line: [Sample],
) {
  require slot < calibration.order.size
  proved require is_acceptable(calibration, buffers),
    is_past(calibration, buffers, slot, cursor, first)

  claim every round in 0..line.size {
    line[round] == delivered(calibration, buffers, slot, first + round)
  }

  claim is_past(calibration, buffers, slot, cursor, first + line.size)
  claim never panics
  claim terminates

  format = calibration.format
  turn = calibration.order[slot]
  var filled = 0
  while buffers.get(cursor) is some(buffer) {
    invariant 0 <= filled <= line.size
      and is_past(calibration, buffers, slot, cursor, first + filled)
    invariant filled == 0 or is_ahead(calibration, buffers, slot, cursor, first + filled)
    invariant every round in 0..filled {
      line[round] == delivered(calibration, buffers, slot, first + round)
    }

    if buffer.converter == turn.converter {
      // The buffer's extent, measured from the start of this tile.
      start = buffer.first - first
      end = start + format.count(buffer.bytes)
      (from, to) = (max(start, 0), min(end, line.size))
      if from < to {
        line[filled..from].fill(hole)
        unpack(format, turn.correction, buffer.bytes, from - start, edit line[from..to])

        filled = to
      }

      if end > max(start, line.size) { break }  // It has samples for a later tile.
    }

    cursor += 1
  }

  line[filled..].fill(hole)
}
