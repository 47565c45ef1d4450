// The rules of the stream, proved of a whole shot, the rules of its averages, and the rule that it
// doesn't matter how a ramp or a tone is cut into buffers. Nothing calls these.

part proofs/rules

import ../stagger { calibrate, measure_skews }
import ./calibration { Calibration, reach }
import ./combiner { Combiner }
import ./delivery { BlockError }
import ./model {
  reads_as, reads_truly, code_at_bit, delivered, end_of, has_sample, is_acceptable, is_missing,
  sample_at, stream_at, wait_of, aligned_at, change_of, lag_of, nine_around, retimed, weights_of,
  weights_repeat, is_average_of, total_level,
}
import ./packing { Buffer, Format }
import ./recording { all_recorded_codes, is_complete, is_within, recorded_codes, same_codes }
import ./sample { Sample, hole, max_level }
import ./survey { measure_each, with_shared_levels }
import ./tolerances { Tolerances }
import ./weights { taps }

// The buffers that a caller passes for the sample numbers from `first` to `end`.
pub data Block { first: Size, end: Size, buffers: [Buffer] }

// However a shot is cut into blocks, they're all accepted, and give the model's stream.
pub fn combine_in_blocks(
  calibration: Calibration,
  shot: [Buffer],
  rounds: Size,
  blocks: [Block],
) -> List<Sample> fails BlockError {
  spec count = calibration.order.size

  proved require is_cut_into(calibration, shot, rounds, blocks)

  claim succeeds and result.size == (rounds + calibration.latency()) * count
  claim if succeeds {
    every at in 0..result.size { result[at] == stream_at(calibration, shot, at) }
  }

  var combiner = Combiner(calibration), stream = List<Sample>()
  for index, block in blocks {
    invariant identical(combiner.calibration, calibration) and follows(combiner, shot)
    invariant combiner.next == start_of(blocks, index) and stream.size == combiner.next * count
    invariant every at in 0..stream.size { stream[at] == stream_at(calibration, shot, at) }

    spec before = combiner
    part = combiner.combine(block.end - block.first, block.buffers)

    // The block queues the shot's own samples, so it carries on the stream and leaves the latest.
    proof queues_the_shot(before, shot, block.buffers, block.end - block.first)
    proof continues_the_stream(before, shot, block.buffers, stream, part, block.end - block.first)
    proof still_follows(before, combiner, shot, block.buffers, part, block.end - block.first)
    stream.append(part)
  }

  spec last = combiner
  rest = combiner.finish()
  prove every slot in 0..count {
    every number in rounds..rounds + calibration.latency() {
      delivered(calibration, [], slot, number) == delivered(calibration, shot, slot, number)
    }
  } by {
    is_missing(calibration, [], slot, number)
  }

  proof continues_the_stream(last, shot, [], stream, rest, calibration.latency())
  stream + rest
}

// A sample that arrived is in its own place, whatever else was lost. One that didn't leaves a hole.
pub proof fn a_stall_shifts_nothing(
  calibration: Calibration,
  shot: [Buffer],
  slot: Size,
  number: Size,
) {
  spec (format, turn) = (calibration.format, calibration.order[slot])
  spec position = calibration.position(turn.converter, number)
  spec sample = aligned_at(calibration, shot, position - lag_of(calibration))

  require slot < calibration.order.size, is_acceptable(calibration, shot)

  claim comes_out_as(calibration, sample, stream_at(calibration, shot, position))
  claim every buffer in shot {
    if has_sample(format, buffer, turn.converter, number) {
      sample == sample_at(format, turn.correction, buffer.bytes, number - buffer.first)
    }
  }

  claim if every buffer in shot { not has_sample(format, buffer, turn.converter, number) } {
    stream_at(calibration, shot, position) == hole and hole.level() is none
  }

  count = calibration.order.size
  prove position - lag_of(calibration) == (number + wait_of(calibration, slot)) * count + slot
  skews_only_move_good_levels(calibration, shot, position)
}

// Says whether it's the same sample, but for what skews may do to a good one. That stays good, with
// a level within 65,535 codes of zero, or else it keeps its level and is untimed.
pub spec fn comes_out_as(calibration: Calibration, own: Sample, sample: Sample) -> Bool {
  if not calibration.has_skews() or own.mark() is not :good { return sample == own }
  match sample.mark() {
    :good => sample.level() is some(level) and -65_535 * 16 <= level <= 65_535 * 16
    :untimed => sample.level() == own.level()
    :clipped | :hole => false
  }
}

pub proof fn skews_only_move_good_levels(calibration: Calibration, shot: [Buffer], position: Int) {
  spec own = aligned_at(calibration, shot, position - lag_of(calibration))

  require position >= 0

  claim comes_out_as(calibration, own, stream_at(calibration, shot, position))

  is_never_untimed(calibration, shot, position - lag_of(calibration))
}

// With skews, a sample is only good if it and the four on each side arrived and weren't clipped.
// Its level comes from just those nine, so nothing else in the shot can change it.
pub proof fn a_good_sample_needs_just_nine_good_ones(
  calibration: Calibration,
  shot: [Buffer],
  other_shot: [Buffer],
  position: Size,
) {
  spec own = position - lag_of(calibration)
  spec sample = stream_at(calibration, shot, position)

  require calibration.has_skews()

  claim if sample.mark() is :good {
    every at in own - 4..own + 5 { aligned_at(calibration, shot, at).mark() is :good }
  }

  claim if every at in own - 4..own + 5 {
    aligned_at(calibration, other_shot, at) == aligned_at(calibration, shot, at)
  } {
    stream_at(calibration, other_shot, position) == sample
  } by {
    prove nine_around(calibration, other_shot, position) == nine_around(calibration, shot, position)
  }

  nine = nine_around(calibration, shot, position)
  prove every at in own - 4..own + 5 {
    nine[at - own + 4] == aligned_at(calibration, shot, at)
      and nine[at - own + 4].mark() is not :untimed
  } by {
    is_never_untimed(calibration, shot, at)
  }
}

// Nine good samples with one level give a good one with exactly that level.
pub proof fn a_steady_level_is_exact(calibration: Calibration, shot: [Buffer], position: Size) {
  spec own = position - lag_of(calibration)
  spec level = aligned_at(calibration, shot, own).level()
  spec sample = stream_at(calibration, shot, position)

  require every at in own - 4..own + 5 {
    aligned_at(calibration, shot, at).mark() is :good
      and aligned_at(calibration, shot, at).level() == level
  }

  claim sample.mark() is :good and sample.level() == level

  is_never_untimed(calibration, shot, own)
  keeps_a_steady_level(weights_of(calibration, position), nine_around(calibration, shot, position))
}

// Two samples are as far apart in the stream as they were in time, so no two share a place.
pub proof fn samples_are_evenly_timed(
  calibration: Calibration,
  slots: (Size, Size),
  numbers: (Size, Size),
) {
  spec (a, b) = (calibration.order[slots.0], calibration.order[slots.1])
  spec distance =
    calibration.position(b.converter, numbers.1) - calibration.position(a.converter, numbers.0)
  spec rounds_apart = (numbers.1 - b.delay) - (numbers.0 - a.delay)

  require slots.0 < calibration.order.size, slots.1 < calibration.order.size

  claim distance == rounds_apart * calibration.order.size + slots.1 - slots.0
  claim (distance == 0) == (slots.0 == slots.1 and numbers.0 == numbers.1)
}

// Before skews are taken out, whatever has a level is a code that arrived, in the one place that's
// its own. It's only marked as good if it's inside the converter's range, and its level is the
// nearest to the exact correction. `skews_only_move_good_levels` takes it from there.
pub proof fn no_sample_is_made_up(calibration: Calibration, shot: [Buffer], position: Int) {
  spec (format, slot) = (calibration.format, position % calibration.order.size)
  spec turn = calibration.order[slot]
  spec number = position / calibration.order.size - wait_of(calibration, slot)
  spec sample = aligned_at(calibration, shot, position)

  require position >= 0

  claim if sample.level() is some(level) {
    any buffer in shot {
      code = code_at_bit(format, buffer.bytes, (number - buffer.first) * format.bits)
      has_sample(format, buffer, turn.converter, number)
        and reads_as(format, turn.correction, code, sample.mark(), level)
    }
  }

  claim (sample.level() is none) == (sample.mark() == :hole)

  if shot.find_where(buffer => has_sample(format, buffer, turn.converter, number)) is some(index) {
    start = (number - shot[index].first) * format.bits
    reads_truly(format, turn.correction, shot[index].bytes, start)
  }
}

// An average is never below the lowest level in its group, or above the highest. So if the group
// has just one level, that's the average's.
pub proof fn an_average_is_within_its_group(average: Sample, group: [Sample], low: Int, high: Int) {
  require group.size > 0, is_average_of(average, group)
  require every sample in group { sample.level() is some(level) and low <= level <= high }

  claim average.level() is some(level) and low <= level <= high
}

// A doubtful sample never hides in a good average, and good ones never give a doubtful one.
pub proof fn an_average_is_as_good_as_its_group(average: Sample, group: [Sample]) {
  require is_average_of(average, group)

  claim (average.mark() is :good) == every sample in group { sample.mark() is :good }
  claim (average.level() is none) == any sample in group { sample.level() is none }
}

// Says whether the blocks follow one another to the shot's end, and each has its share of the shot.
pub spec fn is_cut_into(
  calibration: Calibration,
  shot: [Buffer],
  rounds: Int,
  blocks: [Block],
) -> Bool {
  start_of(blocks, blocks.size) == rounds
    and (every buffer in shot { end_of(calibration.format, buffer) <= rounds })
    and every index, block in blocks {
      block.first == start_of(blocks, index)
        and block.first <= block.end
        and is_acceptable(calibration, block.buffers)
        and agree(calibration, block.buffers, shot, block.first, block.end)
    }
}

spec fn start_of(blocks: [Block], index: Int) -> Int {
  require 0 <= index <= blocks.size

  if index == 0 { 0 } else { blocks[index - 1].end }
}

// Says whether two sets of buffers have the same samples, from number `first` to `end`.
spec fn agree(calibration: Calibration, a: [Buffer], b: [Buffer], first: Int, end: Int) -> Bool {
  every slot in 0..calibration.order.size {
    every number in first..end {
      delivered(calibration, a, slot, number) == delivered(calibration, b, slot, number)
    }
  }
}

// Says whether the samples that are held or waiting are the shot's latest.
spec fn follows(combiner: Combiner, shot: [Buffer]) -> Bool {
  calibration = combiner.calibration
  first = combiner.next * calibration.order.size - combiner.held().size
  (every at, sample in combiner.held() { sample == aligned_at(calibration, shot, first + at) })
    and every slot in 0..calibration.order.size {
      every round in 0..wait_of(calibration, slot) {
        number = combiner.next + round - wait_of(calibration, slot)
        combiner.waiting(slot, round) == delivered(calibration, shot, slot, number)
      }
    }
}

spec fn is_queued(combiner: Combiner, shot: [Buffer], buffers: [Buffer], rounds: Int) -> Bool {
  calibration = combiner.calibration
  every slot in 0..calibration.order.size {
    every round in 0..rounds + wait_of(calibration, slot) {
      number = combiner.next + round - wait_of(calibration, slot)
      combiner.queued(buffers, slot, round) == delivered(calibration, shot, slot, number)
    }
  }
}

proof fn queues_the_shot(combiner: Combiner, shot: [Buffer], buffers: [Buffer], rounds: Int) {
  require follows(combiner, shot),
    agree(combiner.calibration, buffers, shot, combiner.next, combiner.next + rounds)

  claim is_queued(combiner, shot, buffers, rounds)
}

proof fn continues_the_stream(
  combiner: Combiner,
  shot: [Buffer],
  buffers: [Buffer],
  stream: [Sample],
  part: [Sample],
  rounds: Int,
) {
  spec (calibration, count) = (combiner.calibration, combiner.calibration.order.size)

  require follows(combiner, shot),
    is_queued(combiner, shot, buffers, rounds),
    stream.size == combiner.next * count,
    part.size == rounds * count
  require every at in 0..stream.size { stream[at] == stream_at(calibration, shot, at) }
  require every at in 0..part.size { part[at] == combiner.due(buffers, at) }

  claim every at in 0..stream.size + part.size {
    (stream + part)[at] == stream_at(calibration, shot, at)
  }

  prove every at in 0..part.size { part[at] == stream_at(calibration, shot, stream.size + at) } by {
    is_due_in_the_stream(combiner, shot, buffers, rounds, at)
  }
}

// Two complete deliveries of the same samples get the same calibration, or the same refusal.
pub proof fn cutting_a_ramp_changes_nothing(
  format: Format,
  converters: Int,
  a: [Buffer],
  b: [Buffer],
  tolerances: Tolerances,
) {
  require is_complete(format, converters, a), is_complete(format, converters, b)
  require is_within(format, a, b), is_within(format, b, a)

  // A recording of more than 2^48 samples wouldn't fit in memory.
  require every c in 0..converters {
    recorded_codes(format, a, c) returns _ and recorded_codes(format, b, c) returns _
  }

  claim if calibrate(format, converters, a, tolerances) returns x {
    calibrate(format, converters, b, tolerances) returns y and x == y
  }

  claim if calibrate(format, converters, a, tolerances) fails x {
    calibrate(format, converters, b, tolerances) fails x
  }

  prove every c in 0..converters {
    recorded_codes(format, a, c) == recorded_codes(format, b, c)
  } by {
    same_codes(format, a, b, c, recorded_codes(format, a, c), recorded_codes(format, b, c))
  }

  prove if measure_each(format, converters, a, tolerances.nonlinearity) returns x {
    if measure_each(format, converters, b, tolerances.nonlinearity) returns y { identical(x, y) }
  }

  prove if measure_each(format, converters, a, tolerances.nonlinearity) returns ramps {
    identical(with_shared_levels(format, a, ramps), with_shared_levels(format, b, ramps))
  }
}

// So do two complete deliveries of the same tone.
pub proof fn cutting_a_tone_changes_nothing(calibration: Calibration, a: [Buffer], b: [Buffer]) {
  spec (format, converters) = (calibration.format, calibration.order.size)

  require is_complete(format, converters, a), is_complete(format, converters, b)
  require is_within(format, a, b), is_within(format, b, a)

  // A recording of more than 2^48 samples wouldn't fit in memory.
  require all_recorded_codes(format, converters, a) returns _
  require all_recorded_codes(format, converters, b) returns _

  claim if measure_skews(calibration, a) returns x {
    measure_skews(calibration, b) returns y and x == y
  }

  claim if measure_skews(calibration, a) fails x { measure_skews(calibration, b) fails x }

  (from_a, from_b) =
    (all_recorded_codes(format, converters, a), all_recorded_codes(format, converters, b))
  prove every c in 0..converters { from_a[c] == from_b[c] } by {
    same_codes(format, a, b, c, from_a[c], from_b[c])
  }
}
