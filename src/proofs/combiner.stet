// Why the delay lines act as the queues that `Combiner.queued` describes.

part of combiner

// Says whether a slot has finished with the buffers before `cursor`, by this sample number.
spec fn is_past(
  calibration: Calibration,
  buffers: [Buffer],
  slot: Int,
  cursor: Int,
  number: Int,
) -> Bool {
  require 0 <= slot < calibration.order.size

  0 <= cursor <= buffers.size and every index in 0..cursor {
    not has_any(calibration, buffers[index], slot)
      or end_of(calibration.format, buffers[index]) <= number
  }
}

spec fn are_past(
  calibration: Calibration,
  buffers: [Buffer],
  cursors: Cursors,
  number: Int,
) -> Bool {
  every slot in 0..calibration.order.size {
    is_past(calibration, buffers, slot, cursors[slot], number)
  }
}

// Says whether a slot's buffers from `cursor` on have no samples before this number.
spec fn is_ahead(
  calibration: Calibration,
  buffers: [Buffer],
  slot: Int,
  cursor: Int,
  number: Int,
) -> Bool {
  require 0 <= slot < calibration.order.size, cursor >= 0

  every index in cursor..buffers.size {
    not has_any(calibration, buffers[index], slot) or number <= buffers[index].first
  }
}

spec fn has_any(calibration: Calibration, buffer: Buffer, slot: Int) -> Bool {
  require 0 <= slot < calibration.order.size

  has_sample(calibration.format, buffer, calibration.order[slot].converter, buffer.first)
}

// What each part of a block starts from.
spec fn Combiner.is_ready(self, buffers: [Buffer], cursors: Cursors, out: [Sample]) -> Bool {
  is_acceptable(@calibration, buffers)
    and are_past(@calibration, buffers, cursors, @next)
    and out.size % @calibration.order.size == 0
    and @next + out.size / @calibration.order.size <= max_rounds
}

spec fn in_line(lines: [Sample], stride: Int, slot: Int, index: Int) -> Sample {
  lines.get(slot * stride + index) else hole
}

// Says whether a slot's line has the waiting samples, from `head` on.
spec fn Combiner.is_kept_in(self, lines: [Sample], slot: Int, head: Int) -> Bool {
  require 0 <= slot < @calibration.order.size

  every round in 0..wait_of(@calibration, slot) {
    in_line(lines, @stride, slot, head + round) == @waiting(slot, round)
  }
}

// Says whether a slot's line has the waiting samples, and those of `rounds` more rounds.
spec fn Combiner.is_queued_in(
  self,
  lines: [Sample],
  buffers: [Buffer],
  slot: Int,
  rounds: Int,
) -> Bool {
  require 0 <= slot < @calibration.order.size

  every round in 0..wait_of(@calibration, slot) + rounds {
    in_line(lines, @stride, slot, @head + round) == @queued(buffers, slot, round)
  }
}

// Says whether the same samples are waiting as before, though they may have moved.
spec fn Combiner.waits_like(self, before: Combiner) -> Bool {
  identical(@calibration, before.calibration)
    and @next == before.next
    and @tile_rounds == before.tile_rounds
    and every slot in 0..@calibration.order.size {
      every round in 0..wait_of(@calibration, slot) {
        @waiting(slot, round) == before.waiting(slot, round)
      }
    }
}

// Two parts of a block, one after the other, do what a single part would.
proof fn advances_twice(
  first: Combiner,
  middle: Combiner,
  last: Combiner,
  buffers: [Buffer],
  earlier: [Sample],
  out: [Sample],
  rounds: Int,
) {
  spec count = first.calibration.order.size
  spec done = middle.next - first.next

  require 0 <= done, done * count <= out.size, earlier.size == out.size
  require middle.has_advanced(first, buffers, earlier, done)
  require last.has_advanced(middle, buffers, out[done * count..], rounds)
  require every at in 0..done * count { out[at] == earlier[at] }

  claim last.has_advanced(first, buffers, out, done + rounds)
  claim last.next == middle.next + rounds and (done + rounds) * count <= out.size
  claim identical(last.calibration, first.calibration)

  unfold last.has_advanced(middle, buffers, out[done * count..], rounds)
}

// `middle` is the combiner once it had made `aligned`, which any retimer then turned into `out`.
proof fn combines(
  before: Combiner,
  middle: Combiner,
  after: Combiner,
  buffers: [Buffer],
  aligned: [Sample],
  out: [Sample],
) {
  spec (calibration, count) = (before.calibration, before.calibration.order.size)
  spec all = before.held() + aligned

  require out.size == aligned.size, out.size % count == 0
  require middle.has_advanced(before, buffers, aligned, out.size / count)
  require after.waits_like(middle)
  require after.held() == all[out.size..]
  require every at in 0..out.size {
    out[at]
      == if calibration.has_skews() {
        retimed(weights_of(calibration, at), all[at..at + taps])
      } else {
        aligned[at]
      }
  }

  claim after.has_combined(before, buffers, out)

  prove every at in 0..out.size { out[at] == before.due(buffers, at) } by {
    if calibration.has_skews() {
      prove all[at..at + taps] == range_list(0, taps).map(tap => before.lined_up(buffers, at + tap))
    }
  }
}
