// Turns live blocks into the combined stream.
//
// The caller's blocks set the pace, and a sample's own number sets its place. Nothing depends on
// how much a converter has delivered, which is why a stall can't shift anything.

import ./calibration { Calibration, max_converters }
import ./interleave { interleave }
import ./packing { Buffer }
import ./sample { Sample, hole }
import ./unpack { unpack }

// A long block is worked through in tiles of this many rounds, which stay in the first-level cache.
const tile_rounds = 512

// Each case holds the index of the buffer that's at fault.
pub type BlockError = unknown_converter(Int) | out_of_order(Int)

pub BlockError is Shown {
  fn text(self) -> Text {
    match self {
      :unknown_converter(index) => "buffer {index} is from a converter that wasn't calibrated"
      :out_of_order(index) => "buffer {index} starts before the end of its converter's previous one"
    }
  }
}

pub type Combiner {
  calibration: Calibration,
  latency: Size,
  // The sample number that the next block starts at.
  pub readonly next: Size = 0,
  // A delay line for each slot, `stride` apart. They're all read at `head`, and a converter writes
  // ahead of that by as many rounds as it has to wait for the most delayed one.
  lines: List<Sample>,
  stride: Size,
  head: Size = 0,
}

// Starts a stream at sample number 0. Each shot needs a new one.
pub fn Combiner.new(take calibration: Calibration) -> Combiner {
  latency = calibration.latency()
  stride = (2 * latency + tile_rounds).round_up(8)
  lines = List.filled(stride * calibration.order.size, hole)
  Combiner { calibration, latency, lines, stride }
}

// Takes the next `rounds` sample numbers from the buffers, and returns one sample for each
// converter in each round. A sample that no buffer has becomes a hole.
//
// A converter may have any number of buffers, in order. Whatever they hold outside this block isn't
// used or kept, so pass a long buffer again with each block that it reaches.
pub fn Combiner.combine(edit self, rounds: Size, buffers: [Buffer]) -> List<Sample>
    fails BlockError {
  var out = List.filled(rounds * @calibration.order.size, hole)
  @combine_into(buffers, edit out)
  out
}

// Does what `combine` does without allocating, for as many rounds as fill `out`.
pub fn Combiner.combine_into(edit self, buffers: [Buffer], edit out: [Sample]) fails BlockError {
  require out.size % @calibration.order.size == 0

  claim if fails { identical(self, old self) and out == old out }
  claim never allocates

  @check_buffers(buffers)
  count = @calibration.order.size
  rounds = out.size / count
  var cursors: [Size; max_converters] = [0; max_converters]
  for start in 0..rounds by tile_rounds {
    tile = min(tile_rounds, rounds - start)
    if @head > @latency { @rewind() }
    for slot in 0..count { @fill_line(slot, tile, buffers, edit cursors[slot]) }
    interleave(@lines[@head..], @stride, count, edit out[start * count..(start + tile) * count])
    @head += tile
    @next += tile
  }
}

// Returns the samples that are still waiting for more delayed ones, at the end of a shot.
pub fn Combiner.finish(take self) -> List<Sample> {
  @combine(@latency, []) catch _ { panic("only a buffer can be refused") }
}

fn Combiner.check_buffers(self, buffers: [Buffer]) fails BlockError {
  var ends = [0; max_converters]
  for index, buffer in buffers {
    if not (0 <= buffer.converter < @calibration.order.size) { fail :unknown_converter(index) }
    count = @calibration.format.count(buffer.bytes)

    // A stalled converter may hand over an empty buffer with a stale number, which does no harm.
    if count == 0 { continue }

    // Two buffers could otherwise disagree about one sample.
    if buffer.first < ends[buffer.converter] { fail :out_of_order(index) }
    ends[buffer.converter] = buffer.first + count
  }
}

// Moves the waiting samples back to the start of their lines. That's done at most once in `latency`
// rounds, so a long delay doesn't slow down short blocks.
fn Combiner.rewind(edit self) {
  for slot, turn in @calibration.order {
    @lines.copy_items(slot * @stride + @head, slot * @stride, @latency - turn.delay)
  }

  @head = 0
}

// Writes the next `rounds` samples of one line. `cursor` skips the buffers that it has finished
// with.
fn Combiner.fill_line(edit self, slot: Size, rounds: Size, buffers: [Buffer], edit cursor: Size) {
  format = @calibration.format
  turn = @calibration.order[slot]
  edit line = @lines[slot * @stride + @head + @latency - turn.delay..][..rounds]
  var filled = 0
  while buffers.get(cursor) is some(buffer) {
    if buffer.converter == turn.converter {
      // The buffer's extent, measured from the start of this tile.
      start = buffer.first - @next
      end = start + format.count(buffer.bytes)
      (from, to) = (max(start, 0), min(end, rounds))
      if from < to {
        line[filled..from].fill(hole)
        unpack(format, turn.correction, buffer.bytes, from - start, edit line[from..to])
        filled = to
      }

      if end > max(start, rounds) { break }  // It has samples for a later tile.
    }

    cursor += 1
  }

  line[filled..].fill(hole)
}
