// Rounds the skews that a tone showed, and puts them in the turns. Every list here goes by slot.

import ./calibration { ClockSkew, Ticks, Turn, max_converters }
import ./refusal { Refusal }

// A skew as it was measured, which may be too large for a turn. A tone that could show one beyond
// this range is far too slow to time anything.
pub type Measured = Ticks where -1_000_000_000 <= it <= 1_000_000_000

// The times have to average zero. The last one takes up the rounding, so that the skews do too.
pub fn rounded(times: [F64]) -> List<Measured>? {
  require 1 <= times.size <= max_converters

  claim if result is some(skews) {
    skews.size == times.size and skews.sum(skew => skew.units) == 0
  }

  var skews = List<Measured>(), total: Measured = 0
  for slot, time in times[..times.size - 1] {
    invariant skews.size == slot and total.units == skews.sum(skew => skew.units)

    skew = try Measured.of(try Ticks.from_float(time, :half_even))
    skews.push(skew)
    total = try Measured.of(total + skew)
  }

  skews.push(-total)
  skews
}

// Refuses the skews if any is too large for a turn.
pub fn with_skews(order: [Turn], skews: [Measured]) -> List<Turn> fails Refusal {
  require skews.size == order.size

  claim if succeeds {
    result.size == order.size and every slot, turn in result {
      turn.skew == skews[slot] and Turn { ..order[slot], skew: turn.skew } == turn
    }
  }

  claim if fails error { error == :too_skewed(furthest_out(order, skews)) }
  claim succeeds == every skew in skews { -0.25 < skew < 0.25 }

  List.filled_by(order.size, slot => {
    skew = ClockSkew.of(skews[slot]) else fail Refusal.too_skewed(furthest_out(order, skews))
    Turn { ..order[slot], skew }
  })
}

// The converter with the largest skew, or the lowest-numbered of those.
fn furthest_out(order: [Turn], skews: [Measured]) -> Int {
  require 1 <= skews.size == order.size

  claim any slot in 0..order.size {
    order[slot].converter == result
      and every skew in skews { skew.units.abs() <= skews[slot].units.abs() }
  }

  var worst: Size = 0
  for slot in 1..order.size {
    invariant worst < slot
      and every done in 0..slot { skews[done].units.abs() <= skews[worst].units.abs() }

    (size, largest) = (skews[slot].units.abs(), skews[worst].units.abs())
    if size > largest or (size == largest and order[slot].converter < order[worst].converter) {
      worst = slot
    }
  }

  order[worst].converter
}
