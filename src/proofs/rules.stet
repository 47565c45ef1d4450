// Why the combiner's blocks add up to the model's stream, and what retiming does to a sample.

part of rules

proof fn still_follows(
  before: Combiner,
  after: Combiner,
  shot: [Buffer],
  buffers: [Buffer],
  part: [Sample],
  rounds: Int,
) {
  require follows(before, shot), is_queued(before, shot, buffers, rounds)
  require part.size == rounds * before.calibration.order.size,
    after.has_combined(before, buffers, part)

  claim follows(after, shot) and after.next == before.next + rounds

  prove part.size / before.calibration.order.size == rounds

  first = after.next * after.calibration.order.size - after.held().size
  prove every at, sample in after.held() {
    sample == aligned_at(after.calibration, shot, first + at)
  } by {
    lines_up_the_shot(before, shot, buffers, rounds, part.size + at)
  }
}

proof fn lines_up_the_shot(
  combiner: Combiner,
  shot: [Buffer],
  buffers: [Buffer],
  rounds: Int,
  index: Int,
) {
  spec (calibration, count) = (combiner.calibration, combiner.calibration.order.size)
  spec at = index - combiner.held().size

  require follows(combiner, shot), is_queued(combiner, shot, buffers, rounds)
  require 0 <= index, at < rounds * count

  claim combiner.lined_up(buffers, index)
    == aligned_at(calibration, shot, combiner.next * count + at)

  if at >= 0 {
    prove (combiner.next * count + at) / count == combiner.next + at / count
  }
}

proof fn is_due_in_the_stream(
  combiner: Combiner,
  shot: [Buffer],
  buffers: [Buffer],
  rounds: Int,
  at: Int,
) {
  spec (calibration, count) = (combiner.calibration, combiner.calibration.order.size)
  spec position = combiner.next * count + at

  require follows(combiner, shot), is_queued(combiner, shot, buffers, rounds)
  require 0 <= at < rounds * count

  claim combiner.due(buffers, at) == stream_at(calibration, shot, position)

  lines_up_the_shot(combiner, shot, buffers, rounds, at)
  if calibration.has_skews() {
    weights_repeat(calibration, combiner.next * count, at)
    nine = nine_around(calibration, shot, position)
    prove range_list(0, taps).map(tap => combiner.lined_up(buffers, at + tap)) == nine
  }
}

proof fn keeps_a_steady_level(weights: [F32; taps], nine: [Sample]) {
  require nine.size == taps, every weight in weights { -8.0 <= weight <= 8.0 }
  require nine[reach].level() is some(level) and -max_level <= level <= max_level
  require every sample in nine {
    sample.mark() is :good and sample.level() == nine[reach].level()
  }

  claim retimed(weights, nine).mark() is :good
    and retimed(weights, nine).level() == nine[reach].level()

  change = change_of(weights, nine)
  prove change == 0.0
  prove change.round_half_even().to_int() == 0
  unfold retimed(weights, nine)
}

// Only skews make a sample untimed, and no correction gives a level that's too large for them.
proof fn is_never_untimed(calibration: Calibration, shot: [Buffer], position: Int) {
  spec sample = aligned_at(calibration, shot, position)

  claim sample.mark() is not :untimed
  claim if sample.level() is some(level) { -max_level <= level <= max_level }
}
