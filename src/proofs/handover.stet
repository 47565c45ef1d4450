// Why a run through the weaver carries on the same queues, whoever had the waiting samples.

part of combiner

// Says whether these bytes have a slot's samples from number `first` on, for as far as they go.
spec fn reads_on(
  calibration: Calibration,
  buffers: [Buffer],
  slot: Int,
  first: Int,
  bytes: [u8],
  first_bit: Int,
) -> Bool {
  opaque

  require 0 <= slot < calibration.order.size

  (format, correction) = (calibration.format, calibration.order[slot].correction)
  every round in 0..bytes.size {
    start = first_bit + round * format.bits
    start + format.bits > 8 * bytes.size
      or delivered(calibration, buffers, slot, first + round)
        == sample_for(format, correction, code_at_bit(format, bytes, start))
  }
}

proof fn cut_reads_on(
  calibration: Calibration,
  buffers: [Buffer],
  slot: Int,
  index: Int,
  first: Int,
) {
  spec (format, buffer) = (calibration.format, buffers[index])
  spec start = (first - buffer.first) * format.bits

  require 0 <= slot < calibration.order.size,
    0 <= index < buffers.size,
    is_acceptable(calibration, buffers)
  require has_sample(format, buffer, calibration.order[slot].converter, first)

  claim 0 <= start and start + format.bits <= 8 * buffer.bytes.size
  claim start % 8 + 8 * format.bits <= 8 * window_size
  claim reads_on(calibration, buffers, slot, first, buffer.bytes[start / 8..], start % 8)

  rest = buffer.bytes[start / 8..]
  prove every round in 0..rest.size {
    bit = start % 8 + round * format.bits
    bit + format.bits > 8 * rest.size
      or delivered(calibration, buffers, slot, first + round)
        == sample_for(format, calibration.order[slot].correction, code_at_bit(format, rest, bit))
  } by {
    if start % 8 + round * format.bits + format.bits <= 8 * rest.size {
      is_delivered(calibration, buffers, slot, index, first + round)
    }
  }
}

spec fn is_run(weaver: Weaver, buffers: [Buffer], run: [Buffer], first: Int) -> Bool {
  run.size == weaver.count and every slot in 0..weaver.count {
    bytes = run[weaver.calibration.order[slot].converter].bytes
    reads_on(weaver.calibration, buffers, slot, first, bytes, weaver.locations.first_bits[slot])
  }
}

// A block that the weaver takes whole has just one buffer from each converter.
proof fn is_its_own_run(weaver: Weaver, buffers: [Buffer], first: Int, rounds: Int) {
  require weaver.can_weave(buffers, first, rounds), weaver.locations.skipped_bits == 0

  claim is_acceptable(weaver.calibration, buffers) and is_run(weaver, buffers, buffers, first)

  calibration = weaver.calibration
  prove every index in 0..buffers.size { buffers[index].converter == index } by {
    each_converter_has_a_turn(calibration, index)
  }

  prove every slot in 0..weaver.count {
    reads_on(
      calibration,
      buffers,
      slot,
      first,
      buffers[calibration.order[slot].converter].bytes,
      weaver.locations.first_bits[slot],
    )
  } by {
    index = calibration.order[slot].converter
    cut_reads_on(calibration, buffers, slot, index, first)
  }
}

proof fn run_fills_a_window(size: Int, count: Int, bits: Bits, available: Int, rounds: Int) {
  require 1 <= count <= max_converters, size % count == 0, size * bits >= 8 * window_size * count
  require rounds == min(size / count, available / bits), rounds >= min(size / count, min_run)

  claim 8 * window_size <= rounds * bits <= available and max_wait <= rounds
  claim max_wait * count <= rounds * count <= size
  claim rounds * count % count == 0 and rounds * count / count == rounds
}

proof fn run_is_delivered(
  weaver: Weaver,
  buffers: [Buffer],
  run: [Buffer],
  first: Int,
  rounds: Int,
  slot: Int,
  round: Int,
) {
  spec wait = wait_of(weaver.calibration, slot)

  require 0 <= slot < weaver.count, wait <= round < wait + rounds
  require weaver.can_weave(run, first, rounds), is_run(weaver, buffers, run, first)

  claim weaver.sample_due(run, slot, round)
    == delivered(weaver.calibration, buffers, slot, first + round - wait)

  mul_monotonic(8, weaver.calibration.format.bits, round - wait)
}

// `start` and `end` are the weaver before and after it wrote `woven`.
proof fn run_advances(
  before: Combiner,
  after: Combiner,
  start: Weaver,
  end: Weaver,
  buffers: [Buffer],
  run: [Buffer],
  woven: [Sample],
  out: [Sample],
  rounds: Int,
) {
  spec (calibration, count) = (before.calibration, before.calibration.order.size)

  require identical(after.calibration, calibration), identical(start.calibration, calibration)
  require after.is_weaving, after.weaver is some(weaver) and identical(weaver, end)
  require after.next == before.next + rounds,
    rounds >= 0,
    woven.size == rounds * count,
    woven.size <= out.size
  require start.can_weave(run, before.next, rounds), is_run(start, buffers, run, before.next)
  require end.has_woven(start, run, woven)
  require before.weaver is some(earlier) and start.waits_like(earlier)
  require every at in 0..woven.size {
    out[at]
      == if not before.is_weaving and at / count < wait_of(calibration, at % count) {
        before.waiting(at % count, at / count)
      } else {
        woven[at]
      }
  }

  claim after.has_advanced(before, buffers, out, rounds)

  prove rounds >= max_wait
  prove woven.size / count == rounds
  prove every at in 0..rounds * count {
    out[at] == before.queued(buffers, at % count, at / count)
  } by {
    prove woven[at] == start.sample_due(run, at % count, at / count)
    if at / count >= wait_of(calibration, at % count) {
      run_is_delivered(start, buffers, run, before.next, rounds, at % count, at / count)
    }
  }

  prove every slot in 0..count {
    every round in 0..wait_of(calibration, slot) {
      after.waiting(slot, round) == before.queued(buffers, slot, rounds + round)
    }
  } by {
    prove end.waiting_code(slot, round) == start.queued(run, slot, rounds + round)
    run_is_delivered(start, buffers, run, before.next, rounds, slot, rounds + round)
  }
}

// Says whether the waiting samples have been put in `out`, up to this round of this slot.
spec fn Combiner.has_drained(self, woven: [Sample], out: [Sample], slot: Int, round: Int) -> Bool {
  count = @calibration.order.size
  out.size == woven.size and every at in 0..out.size {
    is_done = at % count < slot or (at % count == slot and at / count < round)
    out[at]
      == if is_done and at / count < wait_of(@calibration, at % count) {
        in_line(@lines, @stride, at % count, @head + at / count)
      } else {
        woven[at]
      }
  }
}
