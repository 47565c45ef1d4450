// Why the delay lines act as the queues that `Combiner.queued` describes.

part of combiner

// Says whether a slot has finished with the buffers before `cursor`, by this sample number.
spec fn is_past(
  calibration: Calibration,
  buffers: [Buffer],
  slot: Int,
  cursor: Int,
  number: Int,
) -> Bool {
  require 0 <= slot < calibration.order.size

  0 <= cursor <= buffers.size and every index in 0..cursor {
    not has_any(calibration, buffers[index], slot)
      or end_of(calibration.format, buffers[index]) <= number
  }
}

spec fn are_past(
  calibration: Calibration,
  buffers: [Buffer],
  cursors: Cursors,
  number: Int,
) -> Bool {
  every slot in 0..calibration.order.size {
    is_past(calibration, buffers, slot, cursors[slot], number)
  }
}

// Says whether a slot's buffers from `cursor` on have no samples before this number.
spec fn is_ahead(
  calibration: Calibration,
  buffers: [Buffer],
  slot: Int,
  cursor: Int,
  number: Int,
) -> Bool {
  require 0 <= slot < calibration.order.size, cursor >= 0

  every index in cursor..buffers.size {
    not has_any(calibration, buffers[index], slot) or number <= buffers[index].first
  }
}

spec fn has_any(calibration: Calibration, buffer: Buffer, slot: Int) -> Bool {
  require 0 <= slot < calibration.order.size

  has_sample(calibration.format, buffer, calibration.order[slot].converter, buffer.first)
}

spec fn is_empty(format: Format, buffer: Buffer) -> Bool { end_of(format, buffer) == buffer.first }

// What each part of a block starts from.
spec fn Combiner.is_ready(self, buffers: [Buffer], cursors: Cursors, out: [Sample]) -> Bool {
  is_acceptable(@calibration, buffers)
    and are_past(@calibration, buffers, cursors, @next)
    and out.size % @calibration.order.size == 0
    and @next + out.size / @calibration.order.size <= max_rounds
}

proof fn gap_has_holes(
  calibration: Calibration,
  buffers: [Buffer],
  slot: Int,
  cursor: Int,
  first: Int,
  from: Int,
  to: Int,
) {
  require 0 <= slot < calibration.order.size, is_acceptable(calibration, buffers)
  require is_past(calibration, buffers, slot, cursor, first + from)
  require to <= from
    or cursor == buffers.size
    or (has_any(calibration, buffers[cursor], slot) and first + to <= buffers[cursor].first)

  claim every round in from..to {
    delivered(calibration, buffers, slot, first + round) == hole
  } by {
    is_missing(calibration, buffers, slot, first + round)
  }
}

spec fn in_line(lines: [Sample], stride: Int, slot: Int, index: Int) -> Sample {
  lines.get(slot * stride + index) else hole
}

proof fn leaves_other_lines(before: [Sample], after: [Sample], stride: Int, slot: Int) {
  require 0 <= slot, 0 <= stride, slot * stride <= before.size, before.size == after.size
  require every at in 0..slot * stride { after[at] == before[at] }

  claim every earlier in 0..slot {
    every index in 0..stride {
      in_line(after, stride, earlier, index) == in_line(before, stride, earlier, index)
    }
  } by {
    mul_monotonic(earlier + 1, slot, stride)
    mul_nonnegative(earlier, stride)
  }
}

// Says whether a slot's line has the waiting samples, from `head` on.
spec fn Combiner.is_kept_in(self, lines: [Sample], slot: Int, head: Int) -> Bool {
  require 0 <= slot < @calibration.order.size

  every round in 0..wait_of(@calibration, slot) {
    in_line(lines, @stride, slot, head + round) == @waiting(slot, round)
  }
}

// Says whether a slot's line has the waiting samples, and those of `rounds` more rounds.
spec fn Combiner.is_queued_in(
  self,
  lines: [Sample],
  buffers: [Buffer],
  slot: Int,
  rounds: Int,
) -> Bool {
  require 0 <= slot < @calibration.order.size

  every round in 0..wait_of(@calibration, slot) + rounds {
    in_line(lines, @stride, slot, @head + round) == @queued(buffers, slot, round)
  }
}

// Says whether the same samples are waiting as before, though they may have moved.
spec fn Combiner.waits_like(self, before: Combiner) -> Bool {
  identical(@calibration, before.calibration)
    and @next == before.next
    and @tile_rounds == before.tile_rounds
    and every slot in 0..@calibration.order.size {
      every round in 0..wait_of(@calibration, slot) {
        @waiting(slot, round) == before.waiting(slot, round)
      }
    }
}

proof fn tile_advances(
  before: Combiner,
  ready: Combiner,
  after: Combiner,
  buffers: [Buffer],
  out: [Sample],
  rounds: Int,
) {
  spec count = before.calibration.order.size

  require ready.waits_like(before), identical(after.calibration, before.calibration)
  require not after.is_weaving,
    after.stride == ready.stride,
    0 <= rounds,
    rounds * count <= out.size
  require after.head == ready.head + rounds, after.next == before.next + rounds
  require every slot in 0..count { ready.is_queued_in(after.lines, buffers, slot, rounds) }
  require every at in 0..rounds * count {
    out[at] == in_line(after.lines, ready.stride, at % count, ready.head + at / count)
  }

  claim after.has_advanced(before, buffers, out, rounds)

  unfold after.has_advanced(before, buffers, out, rounds)
  prove every at in 0..rounds * count {
    out[at] == before.queued(buffers, at % count, at / count)
  } by {
    quotient_bound(at, count, rounds)
    prove ready.is_queued_in(after.lines, buffers, at % count, rounds)
    prove out[at] == ready.queued(buffers, at % count, at / count)
  }

  prove every slot in 0..count {
    every round in 0..wait_of(before.calibration, slot) {
      after.waiting(slot, round) == before.queued(buffers, slot, rounds + round)
    }
  } by {
    prove in_line(after.lines, ready.stride, slot, ready.head + (rounds + round))
      == ready.queued(buffers, slot, rounds + round)
  }
}

proof fn has_not_advanced(combiner: Combiner, buffers: [Buffer], out: [Sample]) {
  claim combiner.has_advanced(combiner, buffers, out, 0)

  unfold combiner.has_advanced(combiner, buffers, out, 0)
}

proof fn whole_rounds_are_left(size: Int, count: Int, done: Int) {
  require 1 <= count <= max_converters, size % count == 0, 0 <= done, done * count <= size

  claim (size - done * count) % count == 0
      and (size - done * count) / count == size / count - done by {
    cases count
  }
}

// Two parts of a block, one after the other, do what a single part would.
proof fn advances_twice(
  first: Combiner,
  middle: Combiner,
  last: Combiner,
  buffers: [Buffer],
  earlier: [Sample],
  out: [Sample],
  rounds: Int,
) {
  spec count = first.calibration.order.size
  spec done = middle.next - first.next

  require 0 <= done, done * count <= out.size, earlier.size == out.size
  require middle.has_advanced(first, buffers, earlier, done)
  require last.has_advanced(middle, buffers, out[done * count..], rounds)
  require every at in 0..done * count { out[at] == earlier[at] }

  claim last.has_advanced(first, buffers, out, done + rounds)
  claim last.next == middle.next + rounds and (done + rounds) * count <= out.size
  claim identical(last.calibration, first.calibration)

  unfold middle.has_advanced(first, buffers, earlier, done)
  unfold last.has_advanced(middle, buffers, out[done * count..], rounds)
  unfold last.has_advanced(first, buffers, out, done + rounds)
  prove every at in done * count..(done + rounds) * count {
    out[at] == first.queued(buffers, at % count, at / count)
  } by {
    rest = at - done * count
    prove rest % count == at % count and done + rest / count == at / count by { cases count }
    prove out[done * count..][rest] == middle.queued(buffers, rest % count, rest / count)
    prove middle.queued(buffers, rest % count, rest / count)
      == first.queued(buffers, rest % count, done + rest / count)
  }

  prove every slot in 0..count {
    every round in 0..wait_of(first.calibration, slot) {
      last.waiting(slot, round) == first.queued(buffers, slot, done + rounds + round)
    }
  } by {
    prove middle.queued(buffers, slot, rounds + round)
      == first.queued(buffers, slot, done + (rounds + round))
  }
}
