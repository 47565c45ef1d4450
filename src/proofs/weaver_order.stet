// Why each code leaves the weaver once, in its own round, however the rounds are cut into groups.
//
// `done` counts the rounds that one call of `weave` has finished.

part of weaver

spec fn lane_at<rows, lanes>(group: [[u16; lanes]; rows], slot: Int, round: Int) -> u16 {
  require 0 <= slot, 8 * slot < rows * lanes, 0 <= round < 8

  group[slot / 4][slot % 4 * 8 + lane_of(round)]
}

// Says whether the first `size` samples of `out` have been taken from the queues.
spec fn Weaver.has_written(self, buffers: [Buffer], out: [Sample], size: Int) -> Bool {
  require buffers.size == @count, size <= out.size

  every at in 0..size { out[at] == @sample_due(buffers, at % @count, at / @count) }
}

pub spec fn Weaver.sample_due(self, buffers: [Buffer], slot: Int, round: Int) -> Sample {
  require 0 <= slot < @count, buffers.size == @count, round >= 0

  sample_for(
    @calibration.format,
    @calibration.order[slot].correction,
    @queued(buffers, slot, round),
  )
}

// Says whether `last` has the codes that are waiting once this many rounds are done.
spec fn Weaver.carries<rows, lanes>(
  self,
  buffers: [Buffer],
  last: [[u16; lanes]; rows],
  done: Int,
) -> Bool {
  opaque

  require buffers.size == @count, 8 * @count <= rows * lanes, done >= 0

  every slot in 0..@count {
    every round in 0..wait_of(@calibration, slot) {
      @lanes.code_in(lane_at(last, slot, round)) == @queued(buffers, slot, done + round)
    }
  }
}

// Says whether the first `size` samples of `out` are written, and `last` has the codes that wait.
spec fn Weaver.has_reached<rows, lanes>(
  self,
  buffers: [Buffer],
  last: [[u16; lanes]; rows],
  out: [Sample],
  size: Int,
) -> Bool {
  require buffers.size == @count, 8 * @count <= rows * lanes, 0 <= size <= out.size

  @lanes.holds_all(last)
    and @carries(buffers, last, size / @count)
    and @has_written(buffers, out, size)
}

// Says whether `group` has the codes that arrive in the `size` rounds after those that are done.
spec fn Weaver.brings<rows, lanes>(
  self,
  buffers: [Buffer],
  group: [[u16; lanes]; rows],
  done: Int,
  size: Int,
) -> Bool {
  opaque

  require buffers.size == @count, 8 * @count <= rows * lanes, done >= 0

  every slot in 0..@count {
    every round in 0..8 {
      @lane_brings(buffers, lane_at(group, slot, round), slot, round, done, size)
    }
  }
}

spec fn Weaver.lane_brings(
  self,
  buffers: [Buffer],
  lane: u16,
  slot: Int,
  round: Int,
  done: Int,
  size: Int,
) -> Bool {
  require buffers.size == @count, 0 <= slot < @count, done >= 0, round >= 0

  wait = wait_of(@calibration, slot)
  due = if round < wait { round + 8 } else { round }
  due - wait >= size or @lanes.code_in(lane) == @queued(buffers, slot, done + due)
}

// Says whether each slot's source is as much of its converter's buffer as the rounds need.
spec fn Weaver.are_cut_from(self, sources: [[u8]], buffers: [Buffer], rounds: Int) -> Bool {
  size = (@locations.skipped_bits + rounds * @bits + 7) / 8
  size >= 0 and buffers.size == @count and sources.size == @count and every slot in 0..@count {
    bytes = buffers[@converters[slot]].bytes
    bytes.size >= size and sources[slot] == bytes[..size]
  }
}

// Says whether sources of this many rounds have a window for the group at `at`. That's their last
// one if `tail` is given, and otherwise the one that starts there.
spec fn Weaver.has_window(self, rounds: Int, at: Int, tail: Size?) -> Bool {
  last = (@locations.skipped_bits + rounds * @bits + 7) / 8 - window_size
  if tail is some(start) { start == last and start <= at } else { at <= last }
}

// If a whole window is left then so is a group, and otherwise there are fewer than two.
proof fn window_has_a_group(skipped_bits: BitInByte, bits: Bits, rounds: Int, done: Int, at: Int) {
  require 0 <= done, 0 <= rounds, 8 * at == done * bits

  claim if at + window_size <= (skipped_bits + rounds * bits + 7) / 8 {
    done + 8 <= rounds
  } else {
    rounds < done + 16
  }
}

proof fn carries_at_first<rows, lanes>(
  weaver: Weaver,
  buffers: [Buffer],
  last: [[u16; lanes]; rows],
) {
  require buffers.size == weaver.count, 8 * weaver.count <= rows * lanes
  require every row in 0..rows {
    every k in 0..lanes { last[row][k] == weaver.last_group[row][k] }
  }

  claim weaver.carries(buffers, last, 0)
}

proof fn carries_a_copy<rows, lanes>(
  weaver: Weaver,
  buffers: [Buffer],
  last: [[u16; lanes]; rows],
  saved: [[u16; 32]; 2],
  done: Int,
) {
  require buffers.size == weaver.count, 8 * weaver.count <= rows * lanes, done >= 0
  require weaver.carries(buffers, last, done)
  require every row in 0..rows {
    every k in 0..lanes { saved[row][k] == last[row][k] }
  }

  claim weaver.carries(buffers, saved, done)
}

proof fn reads_group<rows, lanes>(
  weaver: Weaver,
  buffers: [Buffer],
  sources: [[u8]],
  rounds: Int,
  group: [[u16; lanes]; rows],
  at: Int,
  inset: Int,
  done: Int,
  size: Int,
) {
  require 8 * weaver.count <= rows * lanes, weaver.are_cut_from(sources, buffers, rounds)
  require 0 <= done, done + size <= rounds, 8 * (at + inset) == done * weaver.bits
  require inset == 0
    or at + window_size == (weaver.locations.skipped_bits + rounds * weaver.bits + 7) / 8
  require every row in 0..rows {
    every k in 0..lanes {
      4 * row + k / 8 >= weaver.count
        or weaver.has_found(group[row][k], row, k, sources[4 * row + k / 8], at, inset)
    }
  }

  claim weaver.brings(buffers, group, done, size)

  prove every slot in 0..weaver.count {
    every round in 0..8 {
      weaver.lane_brings(buffers, lane_at(group, slot, round), slot, round, done, size)
    }
  } by {
    (row, k) = (slot / 4, slot % 4 * 8 + lane_of(round))
    reads_code(
      weaver,
      buffers,
      sources[slot],
      rounds,
      group[row][k],
      slot,
      round,
      at,
      inset,
      done,
      size,
    )
  }
}

proof fn reads_code(
  weaver: Weaver,
  buffers: [Buffer],
  source: [u8],
  rounds: Int,
  lane: u16,
  slot: Slot,
  round: RoundInGroup,
  at: Int,
  inset: Int,
  done: Int,
  size: Int,
) {
  spec end = (weaver.locations.skipped_bits + rounds * weaver.bits + 7) / 8
  spec k = slot % 4 * 8 + lane_of(round)

  require slot < weaver.count, buffers.size == weaver.count
  require 0 <= end <= buffers[weaver.converters[slot]].bytes.size
  require source == buffers[weaver.converters[slot]].bytes[..end]
  require 0 <= done, done + size <= rounds, 8 * (at + inset) == done * weaver.bits
  require inset == 0 or at + window_size == end
  require weaver.has_found(lane, slot / 4, k, source, at, inset)

  claim weaver.lane_brings(buffers, lane, slot, round, done, size)

  lane_is_delayed(weaver, slot, round)
  (index, bits) = (Int(weaver.delays.indexes[slot / 4][k]), weaver.bits)
  if index < size {
    start = weaver.locations.first_bits[slot] + (done + index) * bits
    reads_the_same_in_part(
      weaver.calibration.format,
      buffers[weaver.converters[slot]].bytes,
      0,
      end,
      start,
    )
  }
}

proof fn lane_is_delayed(weaver: Weaver, slot: Slot, round: RoundInGroup) {
  spec k = slot % 4 * 8 + lane_of(round)

  require slot < weaver.count

  claim 4 * (slot / 4) + k / 8 == slot and 0 <= wait_of(weaver.calibration, slot) <= 8
  claim weaver.delays.indexes[slot / 4][k] + wait_of(weaver.calibration, slot)
    == if round < wait_of(weaver.calibration, slot) { round + 8 } else { round }
}

proof fn writes_rounds<count, rows, lanes>(
  weaver: Weaver,
  buffers: [Buffer],
  last: [[u16; lanes]; rows],
  group: [[u16; lanes]; rows],
  before: [Sample],
  out: [Sample],
  start: Int,
  size: Int,
) {
  require count == weaver.count,
    buffers.size == count,
    0 <= start,
    start % count == 0,
    0 <= size <= 8
  require before.size == out.size, start + size * count <= out.size
  require weaver.carries(buffers, last, start / count),
    weaver.brings(buffers, group, start / count, size)
  require weaver.has_written(buffers, before, start), out[..start] == before[..start]
  require every at in 0..size * count {
    out[start + at] == weaver.sample_in(at % count, weaver.due(last, group, at % count, at / count))
  }

  claim weaver.has_written(buffers, out, start + size * count)

  prove every at in start..start + size * count {
    out[at] == weaver.sample_due(buffers, at % count, at / count)
  } by {
    (slot, round) = ((at - start) % count, (at - start) / count)
    due_is_queued(weaver, buffers, last, group, start / count, size, slot, round)
  }
}

proof fn due_is_queued<rows, lanes>(
  weaver: Weaver,
  buffers: [Buffer],
  last: [[u16; lanes]; rows],
  group: [[u16; lanes]; rows],
  done: Int,
  size: Int,
  slot: Slot,
  round: RoundInGroup,
) {
  require buffers.size == weaver.count, 8 * weaver.count <= rows * lanes, done >= 0
  require weaver.carries(buffers, last, done), weaver.brings(buffers, group, done, size)
  require slot < weaver.count, round < size

  claim weaver.lanes.code_in(weaver.due(last, group, slot, round))
    == weaver.queued(buffers, slot, done + round)

  prove weaver.lane_brings(buffers, lane_at(group, slot, round), slot, round, done, size)
}

// The lane that's this many rounds later, around its slot's eight.
spec fn rotated(k: Lane, rounds: RoundInGroup) -> Lane {
  k / 8 * 8 + lane_of((round_in(k) + rounds) % 8)
}

proof fn rotations_are_right(rounds: RoundInGroup, k: Lane) {
  claim rotations[rounds][2 * k] == 2 * (rotated(k, rounds) % 8)
    and rotations[rounds][2 * k + 1] == 2 * (rotated(k, rounds) % 8) + 1
}

spec fn Weaver.newest<rows, lanes>(
  self,
  last: [[u16; lanes]; rows],
  group: [[u16; lanes]; rows],
  rounds: Int,
  row: Int,
  k: Int,
) -> u16 {
  require 0 <= row < rows, 0 <= k < lanes

  if @delays.indexes[row][k] < rounds { group[row][k] } else { last[row][k] }
}

proof fn carries_part_of_a_group<rows, lanes>(
  weaver: Weaver,
  buffers: [Buffer],
  last: [[u16; lanes]; rows],
  group: [[u16; lanes]; rows],
  next: [[u16; lanes]; rows],
  done: Int,
  size: RoundInGroup,
) {
  require buffers.size == weaver.count, 8 * weaver.count <= rows * lanes, done >= 0
  require weaver.carries(buffers, last, done), weaver.brings(buffers, group, done, size)
  require every row in 0..rows {
    every k in 0..lanes {
      next[row][k] == weaver.newest(last, group, size, row, rotated(k, size))
    }
  }

  claim weaver.carries(buffers, next, done + size)

  prove every slot in 0..weaver.count {
    every round in 0..wait_of(weaver.calibration, slot) {
      weaver.lanes.code_in(lane_at(next, slot, round))
        == weaver.queued(buffers, slot, done + size + round)
    }
  } by {
    from = (round + size) % 8
    lane_is_delayed(weaver, slot, from)
    prove rotated(slot % 4 * 8 + lane_of(round), size) == slot % 4 * 8 + lane_of(from)
    prove weaver.lane_brings(buffers, lane_at(group, slot, from), slot, from, done, size)
    if round + size < wait_of(weaver.calibration, slot) {
      prove lane_at(next, slot, round) == lane_at(last, slot, from)
    } else {
      prove lane_at(next, slot, round) == lane_at(group, slot, from)
    }
  }
}
