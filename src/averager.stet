// Averages the combined stream down, for a control loop that's slower than the digitizer.
//
// It only reads what a Combiner has returned, so it can't change the stream or hold it up.

import cpu/simd512
import ./sample { Sample }

const max_group_size = 65_536

// How many ticks each average covers.
pub type GroupSize = Int where 1 <= it <= max_group_size

pub type Averager {
  pub readonly group_size: GroupSize,
  // The samples that have come since the last complete group.
  tally: Tally = Tally {},
}

// What's kept of some samples: how many there are, the sum of their levels, and all their marks.
data Tally { count: Size = 0, total: Int = 0, marks: Sample = Sample(0) }

// Starts at position 0 of a stream. Each shot needs a new one.
pub fn Averager.new(group_size: GroupSize) -> Averager { Averager { group_size } }

// Takes the next part of the stream, and returns the average of each group that it completes.
//
// An average has the worst mark in its group: a hole, then clipped, and then untimed.
pub fn Averager.average(edit self, stream: [Sample]) -> List<Sample> {
  var out = List.filled(@averages_due(stream.size), Sample(0))
  _ = @average_into(stream, edit out)
  out
}

// Does what `average` does without allocating. It puts the averages at the start of `out`, and
// returns how many there are. Room for `stream.size.ceil_div(group_size)` is always enough.
pub fn Averager.average_into(edit self, stream: [Sample], edit out: [Sample]) -> Size {
  require @averages_due(stream.size) <= out.size

  due = @averages_due(stream.size)
  var tally = @tally, done: Size = 0
  for index in 0..due {
    end = done + @group_size - tally.count
    out[index] = tally.plus(stream[done..end]).mean()
    (tally, done) = (Tally {}, end)
  }

  @tally = tally.plus(stream[done..])
  due
}

// How many averages the next `samples` of the stream will give.
pub fn Averager.averages_due(self, samples: Size) -> Size { (@tally.count + samples) / @group_size }

simd fn Tally.plus(self, samples: [Sample]) -> Tally {
  require @count + samples.size <= max_group_size

  simd512.enable()
  var total = 0, marks = @marks
  for at, sample in samples {
    invariant -at * (1 << 20) <= total <= at * (1 << 20)

    total += Int(sample.level_bits())
    marks |= sample
  }

  Tally { count: @count + samples.size, total: @total + total, marks }
}

fn Tally.mean(self) -> Sample {
  @marks.with_level(@total.mul_div(1, @count, :half_even) else panic("a group is never empty"))
}
