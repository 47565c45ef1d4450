// Judges whether a converter may have saturated, from how long the ramp took on each.
//
//               ________
//              /........ A converter that tops out sees a shorter ramp,
//             /          and passes its midpoint earlier by half of what it lost.
//     _______/
//
// There are two checks. Before there's an order, `are_equally_long` catches a loss that stands
// clear of the doubt. A smaller loss can still change the order, so once there is one,
// `doubtful_neighbors` asks whether it may have.

import ./calibration { Turn, is_firing_order }
import ./ramp { Ramp }
import ./tolerances { Skew }

// A line is about this many times less sure at the ramp's corners than at its midpoint.
const corner_doubt = 2.5

// A ramp's length runs from one corner to the other.
const length_doubt = 2.0 * corner_doubt

// Noise makes a good ramp seem to lose a little, so `max_pair_advance` allows a round divided by
// this. It's a compromise from simulated rigs, and isn't derived. Of good ramps on eight 8-bit
// converters with 0.6 codes of noise, 61% are accepted with no allowance, 79% with a twentieth and
// 82% with a tenth, but a tenth lets several times as many swaps through. tests/saturation.tests
// tries both good ramps and swaps.
const allowances_per_round = 20.0

// Says whether two converters may have seen the same ramp. One that saturates or freezes on the way
// sees a shorter one, whose swing and midpoint would give it the wrong gain and timing.
pub fn are_equally_long(a: Ramp, b: Ramp) -> Bool {
  (a.length - b.length).abs() <= length_doubt * (a.doubt + b.doubt)
}

// Finds two converters that follow one another in the order, but that saturation may have put
// there. With any other order or delays, some converter really fires before the one that it seems
// to follow, so only neighbors have to be compared. `ramps` goes by converter.
pub fn doubtful_neighbors(order: [Turn], ramps: [Ramp], skew: Skew) -> (Int, Int)? {
  proved require is_firing_order(order), ramps.size == order.size

  if order.size == 1 { return none }
  count = F64(order.size)
  longest = ramps.map(ramp => ramp.length).max() else never
  for slot in 0..order.size {
    next = (slot + 1) % order.size
    (first, second) = (order[slot], order[next])
    (a, b) = (ramps[first.converter], ramps[second.converter])

    // A converter's sample n is at tick `(n - delay) * count + slot`. If the order is right, both
    // put the midpoint on the same tick. If the second really fires before its turn, it puts the
    // midpoint that much later than the first does.
    rounds_later = (b.time - F64(second.delay)) - (a.time - F64(first.delay))
    slots_later = F64(next - slot)

    // Saturation can hide some of that. The longest ramp is taken for the whole one, and nothing
    // says which end of it was lost, so each midpoint is taken to have moved the worse way.
    rounds_hidden = ((longest - a.length) + (longest - b.length)) / 2.0

    // In ticks: how far the second may fire before its turn, and how far off that figure may be.
    advance = (rounds_later + rounds_hidden) * count + slots_later
    doubt = corner_doubt * a.doubt.hypot(b.doubt) * count + 2.0 * skew

    // A converter that moves alone lands on another's tick, unless it moves by a whole round.
    one_may_have_moved = advance + doubt >= count
    if one_may_have_moved or advance >= max_pair_advance(count) {
      return (min(first.converter, second.converter), max(first.converter, second.converter))
    }
  }

  none
}

// In ticks. Two converters that both saturate can swap with an advance of just two. Ruling that out
// with all of the doubt would refuse good ramps, so the limit is half of it, plus an allowance for
// noise. Noise is measured in samples, so in ticks it grows with the round.
fn max_pair_advance(count: F64) -> F64 { 1.0 + count / allowances_per_round }
