// Turns live blocks into the combined stream.
//
// The caller's blocks set the pace, and a sample's own number sets its place. Nothing depends on
// how much a converter has delivered, which is why a stall can't shift anything.
//
// While every converter delivers, a Weaver does the work in one pass. Whatever it can't take, such
// as a stall, goes through a delay line for each converter.

import ./calibration { Calibration, max_converters }
import ./interleave { interleave }
import ./packing { BitInByte, Bits, Buffer }
import ./sample { Sample, hole }
import ./unpack { unpack }
import ./vectors { window_size }
import ./weaver { Weaver, fit_their_windows }

// The delay lines take this many rounds at a time, which stay in the first-level cache. If there's
// a weaver, they take fewer, so that it gets the work back soon after a stall.
const long_tile = 512
const short_tile = 128

// In the middle of a block, a shorter run than this isn't worth handing to the weaver.
const min_run = 48

// Each case holds the index of the buffer that's at fault.
pub type BlockError = unknown_converter(Int) | out_of_order(Int)

pub BlockError is Shown {
  fn text(self) -> Text {
    match self {
      :unknown_converter(index) => "buffer {index} is from a converter that wasn't calibrated"
      :out_of_order(index) => "buffer {index} starts before the end of its converter's previous one"
    }
  }
}

pub type Combiner {
  calibration: Calibration,
  latency: Size,
  // The sample number that the next block starts at.
  pub readonly next: Size = 0,
  // A delay line for each slot, `stride` apart. They're all read at `head`, and a converter writes
  // ahead of that by as many rounds as it has to wait for the most delayed one.
  lines: List<Sample>,
  stride: Size,
  head: Size = 0,
  tile_rounds: Size,
  weaver: Weaver?,
  // Whether the samples that are waiting are in the weaver, and not in the lines.
  is_weaving: Bool = false,
}
  claim if @weaver is some(weaver) { identical(weaver.calibration, @calibration) }

// Starts a stream at sample number 0. Each shot needs a new one.
pub fn Combiner.new(take calibration: Calibration) -> Combiner {
  latency = calibration.latency()
  weaver = Weaver.of(calibration)
  tile_rounds = if weaver is none { long_tile } else { short_tile }
  stride = (2 * latency + tile_rounds).round_up(8)
  lines = List.filled(stride * calibration.order.size, hole)
  Combiner { calibration, latency, lines, stride, tile_rounds, weaver }
}

// Takes the next `rounds` sample numbers from the buffers, and returns one sample for each
// converter in each round. A sample that no buffer has becomes a hole.
//
// A converter may have any number of buffers, in order. Whatever they hold outside this block isn't
// used or kept, so pass a long buffer again with each block that it reaches.
pub fn Combiner.combine(edit self, rounds: Size, buffers: [Buffer]) -> List<Sample>
    fails BlockError {
  // Zeros are the quickest to fill a list with, and every one is overwritten.
  var out = List.filled(rounds * @calibration.order.size, Sample(0))
  @combine_into(buffers, edit out)
  out
}

// Does what `combine` does without allocating, for as many rounds as fill `out`.
pub fn Combiner.combine_into(edit self, buffers: [Buffer], edit out: [Sample]) fails BlockError {
  require out.size % @calibration.order.size == 0

  claim if fails { identical(self, old self) and out == old out }
  claim never allocates

  // The weaver only accepts one buffer from each converter, and such a block is never refused.
  if @is_weaving and edit @weaver is some(weaver) and weaver.locations.skipped_bits == 0 {
    if weaver.weave(buffers, @next, edit out) is some(rounds) {
      @next += rounds
      return
    }
  }

  @check_buffers(buffers)
  @combine_in_parts(buffers, edit out)
}

// Returns the samples that are still waiting for more delayed ones, at the end of a shot.
pub fn Combiner.finish(take self) -> List<Sample> {
  @combine(@latency, []) catch _ { panic("only a buffer can be refused") }
}

fn Combiner.check_buffers(self, buffers: [Buffer]) fails BlockError {
  var ends = [0; max_converters]
  for index, buffer in buffers {
    if not (0 <= buffer.converter < @calibration.order.size) { fail :unknown_converter(index) }
    count = @calibration.format.count(buffer.bytes)

    // A stalled converter may hand over an empty buffer with a stale number, which does no harm.
    if count == 0 { continue }

    // Two buffers could otherwise disagree about one sample.
    if buffer.first < ends[buffer.converter] { fail :out_of_order(index) }
    ends[buffer.converter] = buffer.first + count
  }
}

// For each slot, how many of the block's buffers it has finished with.
type Cursors = [Size; max_converters]

fn Combiner.combine_in_parts(edit self, buffers: [Buffer], edit out: [Sample]) {
  var cursors: Cursors = [0; max_converters], done: Size = 0
  while done < out.size {
    rounds = @weave_run(buffers, edit cursors, edit out[done..])
      else @combine_tile(buffers, edit cursors, edit out[done..])
    done += rounds * @calibration.order.size
    @next += rounds
  }
}

// Weaves the start of `out`, up to where the first of the converters' buffers ends. Returns how
// many rounds that was, or none if it's too few.
fn Combiner.weave_run(
  edit self,
  buffers: [Buffer],
  edit cursors: Cursors,
  edit out: [Sample],
) -> Size? {
  edit weaver = @weaver else return none
  (bits, count) = (@calibration.format.bits, @calibration.order.size)
  if out.size * bits < 8 * window_size * count { return none }

  var run = [Buffer { converter: 0, first: 0, bytes: [] }; max_converters], size = Int.max_value()
  var first_bits: [BitInByte; max_converters] = [0; max_converters], skipped_bits = 0
  for slot, turn in @calibration.order {
    invariant fit_their_windows(first_bits, bits)

    buffer = buffers[try find_sample(buffers, bits, turn.converter, @next, edit cursors[slot])]
    start = (@next - buffer.first) * bits
    run[turn.converter] = Buffer { ..buffer, first: @next, bytes: buffer.bytes[start / 8..] }
    size = min(size, buffer.bytes.size - start / 8)
    first_bits[slot] = start % 8
    skipped_bits = max(skipped_bits, start % 8)
  }

  rounds = min(out.size / count, (size * 8 - skipped_bits) / bits)
  if rounds < min(out.size / count, min_run) { return none }
  weaver.skip_bits(first_bits)
  _ = weaver.weave(run[..count], @next, edit out[..rounds * count])
    else panic("each buffer was cut to hold the run")
  if not @is_weaving { @drain_lines(edit out) }
  rounds
}

// Returns the index of the buffer that holds a converter's sample, if one does.
fn find_sample(
  buffers: [Buffer],
  bits: Bits,
  converter: Int,
  number: Size,
  edit cursor: Size,
) -> Size? {
  while buffers.get(cursor) is some(buffer) {
    index = number - buffer.first
    if buffer.converter == converter and (max(index, 0) + 1) * bits <= buffer.bytes.size * 8 {
      return if index >= 0 { cursor } else { none }
    }

    cursor += 1
  }

  none
}

// Hands over to the weaver, which has begun `out` without the samples that waited in the lines.
fn Combiner.drain_lines(edit self, edit out: [Sample]) {
  for slot, turn in @calibration.order {
    for round, sample in @lines[slot * @stride + @head..][..@latency - turn.delay] {
      out[round * @calibration.order.size + slot] = sample
    }
  }

  @is_weaving = true
}

// Takes the waiting samples back from the weaver.
fn Combiner.refill_lines(edit self) {
  weaver = @weaver else panic("it was weaving")
  for slot, turn in @calibration.order {
    for round in 0..@latency - turn.delay {
      code = weaver.waiting_code(slot, round)
      is_clipped = @calibration.format.is_clipped(code)
      @lines[slot * @stride + round] = turn.correction.apply(code, is_clipped)
    }
  }

  @head = 0
  @is_weaving = false
}

// Fills up to a tile at the start of `out` through the lines, and returns how many rounds that was.
fn Combiner.combine_tile(
  edit self,
  buffers: [Buffer],
  edit cursors: Cursors,
  edit out: [Sample],
) -> Size {
  count = @calibration.order.size
  rounds = min(@tile_rounds, out.size / count)
  if @is_weaving { @refill_lines() }
  if @head > @latency { @rewind() }
  for slot in 0..count { @fill_line(slot, rounds, buffers, edit cursors[slot]) }
  interleave(@lines[@head..], @stride, count, edit out[..rounds * count])
  @head += rounds
  rounds
}

// Moves the waiting samples back to the start of their lines. That's done at most once in `latency`
// rounds, so a long delay doesn't slow down short blocks.
fn Combiner.rewind(edit self) {
  for slot, turn in @calibration.order {
    @lines.copy_items(slot * @stride + @head, slot * @stride, @latency - turn.delay)
  }

  @head = 0
}

// Writes the next `rounds` samples of one line. `cursor` skips the buffers that it has finished
// with.
fn Combiner.fill_line(edit self, slot: Size, rounds: Size, buffers: [Buffer], edit cursor: Size) {
  format = @calibration.format
  turn = @calibration.order[slot]
  edit line = @lines[slot * @stride + @head + @latency - turn.delay..][..rounds]
  var filled = 0
  while buffers.get(cursor) is some(buffer) {
    if buffer.converter == turn.converter {
      // The buffer's extent, measured from the start of this tile.
      start = buffer.first - @next
      end = start + format.count(buffer.bytes)
      (from, to) = (max(start, 0), min(end, rounds))
      if from < to {
        line[filled..from].fill(hole)
        unpack(format, turn.correction, buffer.bytes, from - start, edit line[from..to])
        filled = to
      }

      if end > max(start, rounds) { break }  // It has samples for a later tile.
    }

    cursor += 1
  }

  line[filled..].fill(hole)
}
