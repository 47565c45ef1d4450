// The rules of the stream, proved of a whole shot. Nothing calls these.

import ./calibration { Calibration }
import ./combiner { BlockError, Combiner }
import ./model {
  code_at_bit, delivered, end_of, has_sample, is_acceptable, is_delivered, is_missing, sample_at,
  sample_for, stream_at, wait_of,
}
import ./packing { Buffer }
import ./sample { Sample, hole }

// The buffers that a caller passes for the sample numbers from `first` to `end`.
pub data Block { first: Size, end: Size, buffers: [Buffer] }

// However a shot is cut into blocks, they're all accepted, and give the model's stream.
pub fn combine_in_blocks(
  calibration: Calibration,
  shot: [Buffer],
  rounds: Size,
  blocks: [Block],
) -> List<Sample> fails BlockError {
  spec count = calibration.order.size

  proved require is_cut_into(calibration, shot, rounds, blocks)

  claim succeeds and result.size == (rounds + calibration.latency()) * count
  claim if succeeds {
    every at in 0..result.size { result[at] == stream_at(calibration, shot, at) }
  }

  var combiner = Combiner(calibration), stream = List<Sample>()
  proof starts_with_holes(calibration, shot)
  for index, block in blocks {
    invariant identical(combiner.calibration, calibration) and follows(combiner, shot)
    invariant combiner.next == start_of(blocks, index) and stream.size == combiner.next * count
    invariant every at in 0..stream.size { stream[at] == stream_at(calibration, shot, at) }

    spec before = combiner
    part = combiner.combine(block.end - block.first, block.buffers)
    proof unfold combiner.has_advanced(before, block.buffers, part, block.end - block.first)
    proof queues_the_shot(before, shot, block.buffers, block.end - block.first)
    proof continues_the_stream(before, shot, block.buffers, stream, part, block.end - block.first)
    stream.append(part)
  }

  spec last = combiner
  rest = combiner.finish()
  prove every slot in 0..count {
    every number in rounds..rounds + calibration.latency() {
      delivered(calibration, [], slot, number) == delivered(calibration, shot, slot, number)
    }
  } by {
    is_missing(calibration, [], slot, number)
    is_missing(calibration, shot, slot, number)
  }

  proof queues_the_shot(last, shot, [], calibration.latency())
  proof continues_the_stream(last, shot, [], stream, rest, calibration.latency())
  stream + rest
}

// Says whether the blocks follow one another to the shot's end, and each has its share of the shot.
pub spec fn is_cut_into(
  calibration: Calibration,
  shot: [Buffer],
  rounds: Int,
  blocks: [Block],
) -> Bool {
  start_of(blocks, blocks.size) == rounds
    and (every buffer in shot { end_of(calibration.format, buffer) <= rounds })
    and every index, block in blocks {
      block.first == start_of(blocks, index)
        and block.first <= block.end
        and is_acceptable(calibration, block.buffers)
        and agree(calibration, block.buffers, shot, block.first, block.end)
    }
}

spec fn start_of(blocks: [Block], index: Int) -> Int {
  require 0 <= index <= blocks.size

  if index == 0 { 0 } else { blocks[index - 1].end }
}

// Says whether two sets of buffers have the same samples, from number `first` to `end`.
spec fn agree(calibration: Calibration, a: [Buffer], b: [Buffer], first: Int, end: Int) -> Bool {
  every slot in 0..calibration.order.size {
    every number in first..end {
      delivered(calibration, a, slot, number) == delivered(calibration, b, slot, number)
    }
  }
}

// Says whether the samples that are waiting are the shot's latest.
spec fn follows(combiner: Combiner, shot: [Buffer]) -> Bool {
  calibration = combiner.calibration
  every slot in 0..calibration.order.size {
    every round in 0..wait_of(calibration, slot) {
      number = combiner.next + round - wait_of(calibration, slot)
      combiner.waiting(slot, round) == delivered(calibration, shot, slot, number)
    }
  }
}

spec fn is_queued(combiner: Combiner, shot: [Buffer], buffers: [Buffer], rounds: Int) -> Bool {
  calibration = combiner.calibration
  every slot in 0..calibration.order.size {
    every round in 0..rounds + wait_of(calibration, slot) {
      number = combiner.next + round - wait_of(calibration, slot)
      combiner.queued(buffers, slot, round) == delivered(calibration, shot, slot, number)
    }
  }
}

proof fn starts_with_holes(calibration: Calibration, shot: [Buffer]) {
  claim every slot in 0..calibration.order.size {
    every number in -wait_of(calibration, slot)..0 {
      delivered(calibration, shot, slot, number) == hole
    }
  } by {
    is_missing(calibration, shot, slot, number)
  }
}

proof fn queues_the_shot(combiner: Combiner, shot: [Buffer], buffers: [Buffer], rounds: Int) {
  require follows(combiner, shot),
    agree(combiner.calibration, buffers, shot, combiner.next, combiner.next + rounds)

  claim is_queued(combiner, shot, buffers, rounds)
}

proof fn continues_the_stream(
  combiner: Combiner,
  shot: [Buffer],
  buffers: [Buffer],
  stream: [Sample],
  part: [Sample],
  rounds: Int,
) {
  spec (calibration, count) = (combiner.calibration, combiner.calibration.order.size)

  require is_queued(combiner, shot, buffers, rounds),
    stream.size == combiner.next * count,
    part.size == rounds * count
  require every at in 0..stream.size { stream[at] == stream_at(calibration, shot, at) }
  require every at in 0..part.size { part[at] == combiner.queued(buffers, at % count, at / count) }

  claim every at in 0..stream.size + part.size {
    (stream + part)[at] == stream_at(calibration, shot, at)
  } by {
    if at >= stream.size {
      rest = at - stream.size
      prove rest % count == at % count and combiner.next + rest / count == at / count by {
        cases count
      }

      quotient_bound(rest, count, rounds)
      prove part[rest] == combiner.queued(buffers, rest % count, rest / count)
    }
  }
}
