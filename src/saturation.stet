// Checks that a firing order owes nothing to a converter that saturated.
//
//               ________
//              /........ A converter that tops out sees a shorter ramp,
//             /          and passes its midpoint earlier by half of what it lost.
//     _______/
//
// One that loses the ramp's start passes it later. Nothing says which end was lost, so both are
// allowed for. The longest ramp is taken for the whole one.

import ./calibration { Turn, is_firing_order }
import ./ramp { Ramp }
import ./tolerances { Skew }

// A line is about this many times less sure at the ramp's corners than at its midpoint.
const corner_doubt = 2.5

// Finds two converters that follow one another in the order, but that saturation may have put
// there. With any other order or delays, some converter really fires before the one that it seems
// to follow, so only neighbors have to be compared.
pub fn doubtful_neighbors(order: [Turn], ramps: [Ramp], skew: Skew) -> (Int, Int)? {
  proved require is_firing_order(order), ramps.size == order.size

  if order.size == 1 { return none }
  count = F64(order.size)
  longest = ramps.map(ramp => ramp.length).max() else never
  for slot in 0..order.size {
    next = (slot + 1) % order.size
    (first, second) = (order[slot], order[next])
    (a, b) = (ramps[first.converter], ramps[second.converter])

    // How many ticks before its turn the second may fire, if the ramps were measured exactly.
    lag = (b.time - F64(second.delay)) - (a.time - F64(first.delay))
    lost = (longest - a.length) + (longest - b.length)
    shift = (lag + lost / 2.0) * count + F64(next - slot)
    doubt = corner_doubt * a.doubt.hypot(b.doubt) * count + 2.0 * skew

    if shift + doubt >= count or shift >= max_shift(count) {
      return (min(first.converter, second.converter), max(first.converter, second.converter))
    }
  }

  none
}

// A converter that moves alone lands on another's tick, unless it moves by a whole round. But two
// that both saturate can swap with a shift of two ticks. Ruling that out with all of the doubt
// would refuse good ramps, so the limit is just beyond their noise, which grows with the round.
fn max_shift(count: F64) -> F64 { 1.0 + count / 20.0 }
