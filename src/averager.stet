// Averages the combined stream down, for a control loop that's slower than the digitizer.
//
// It only reads what a Combiner has returned, so it can't change the stream or hold it up.

import cpu/simd512
import ./model { is_average_at, is_average_of, total_level, worst_mark }
import ./sample { Sample }

const max_group_size = 65_536

// How many ticks each average covers.
pub type GroupSize = Int where 1 <= it <= max_group_size

pub type Averager {
  pub readonly group_size: GroupSize,
  // The whole stream so far.
  pub readonly given: ProofOnly<List<Sample>> = proof_only([]),
  // The samples that have come since the last complete group.
  tally: Tally = Tally {},
}
  claim @tally.count == @given.size % @group_size
    and @tally.is_of(@given[@given.size - @tally.count..])

// What's kept of some samples: how many there are, the sum of their levels, and all their marks.
data Tally { count: Size = 0, total: Int = 0, marks: Sample = Sample(0) }

spec fn Tally.is_of(self, samples: [Sample]) -> Bool {
  @count == samples.size
    and -@count * (1 << 20) <= @total <= @count * ((1 << 20) - 1)
    and @marks.mark() == worst_mark(samples)
    and (@marks.mark() is :hole or @total == total_level(samples))
}

// Says whether it has now been given `stream` too, and `averages` are those of the groups that end
// in it.
pub spec fn Averager.has_averaged(
  self,
  before: Averager,
  stream: [Sample],
  averages: [Sample],
) -> Bool {
  first = before.given.size / @group_size
  @group_size == before.group_size
    and @given == before.given + stream
    and first + averages.size == @given.size / @group_size
    and every index, average in averages {
      is_average_at(average, @given, @group_size, first + index)
    }
}

// Starts at position 0 of a stream. Each shot needs a new one.
pub fn Averager.new(group_size: GroupSize) -> Averager {
  claim result.group_size == group_size and result.given.size == 0

  Averager { group_size }
}

// Takes the next part of the stream, and returns the average of each group that it completes.
//
// An average has the worst mark in its group: a hole, then clipped, and then untimed.
pub fn Averager.average(edit self, stream: [Sample]) -> List<Sample> {
  claim @has_averaged(old self, stream, result)
  claim never panics
  claim terminates

  var out = List.filled(@averages_due(stream.size), Sample(0))
  _ = @average_into(stream, edit out)
  out
}

// Does what `average` does without allocating. It puts the averages at the start of `out`, and
// returns how many there are. Room for `stream.size.ceil_div(group_size)` is always enough.
pub fn Averager.average_into(edit self, stream: [Sample], edit out: [Sample]) -> Size {
  require @averages_due(stream.size) <= out.size

  claim result == (old self).averages_due(stream.size)
  claim @has_averaged(old self, stream, out[..result]) and out[result..] == (old out)[result..]
  claim never allocates
  claim never panics
  claim terminates

  spec (all, first) = (@given + stream, @given.size / @group_size)
  due = @averages_due(stream.size)
  var tally = @tally, done: Size = 0
  for index in 0..due {
    invariant done <= stream.size
      and tally.count < @group_size
      and @given.size + done == (first + index) * @group_size + tally.count

    // The tally covers just the part of this group that came before `done`.
    invariant tally.is_of(all[(first + index) * @group_size..@given.size + done])

    end = done + @group_size - tally.count
    spec start = (first + index) * @group_size
    group = tally.plus(stream[done..end], proof_only(all[start..@given.size + done]))
    out[index] = group.mean(proof_only(all[start..start + @group_size]))
    (tally, done) = (Tally {}, end)
  }

  spec start = (first + due) * @group_size
  @tally = tally.plus(stream[done..], proof_only(all[start..@given.size + done]))
  @given = proof_only(all)
  due
}

// How many averages the next `samples` of the stream will give.
pub fn Averager.averages_due(self, samples: Size) -> Size {
  claim result == (@given.size + samples) / @group_size - @given.size / @group_size
  claim result <= samples.ceil_div(@group_size)

  (@tally.count + samples) / @group_size
}

simd fn Tally.plus(self, samples: [Sample], earlier: ProofOnly<[Sample]>) -> Tally {
  require @count + samples.size <= max_group_size
  proved require @is_of(earlier)

  claim result.is_of(earlier + samples)
  claim never panics

  simd512.enable()
  var total = 0, marks = @marks
  for at, sample in samples {
    invariant -at * (1 << 20) <= total <= at * ((1 << 20) - 1)
    invariant marks.mark() == worst_mark(earlier + samples[..at])
    invariant marks.mark() is :hole or total == total_level(samples[..at])

    total += Int(sample.level_bits())
    marks |= sample
  }

  Tally { count: @count + samples.size, total: @total + total, marks }
}

fn Tally.mean(self, group: ProofOnly<[Sample]>) -> Sample {
  proved require @is_of(group), group.size > 0

  claim is_average_of(result, group)
  claim never panics

  @marks.with_level(@total.mul_div(1, @count, :half_even) else never)
}
