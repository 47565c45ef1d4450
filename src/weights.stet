// Works out how much each of a sample's neighbors counts, in moving it to its even tick.
//
// One polynomial passes through the sample and its neighbors, each at the time that it was really
// taken. The weights give that polynomial's value at the even tick (Lagrange interpolation).

import ./calibration { Calibration }

// A sample is worked out from itself and this many on each side. They're numbered from the
// earliest, so its own number is `reach`.
pub const reach = 4
pub const taps = 2 * reach + 1

pub type Tap = Int where 0 <= it < taps

// Rounding a weight to this many fractional bits moves no level by a hundredth of a code.
pub const weight_bits = 27

pub type Weight = i32 where -(8 << weight_bits) <= it <= 8 << weight_bits

// Each neighbor's weight applies to its difference from the sample, so the sample's own is 0.
pub fn weights_for(calibration: Calibration, slot: Size) -> [Weight; taps] {
  claim never panics
  claim terminates

  order = calibration.order
  var skews: [Lateness; taps] = [0.0; taps], weights: [Weight; taps] = [0; taps]
  for tap in 0..taps {
    skews[tap] = F64(order[(slot + tap - reach).floor_mod(order.size)].skew)
  }

  for tap in 0..taps {
    if tap == reach { continue }
    weights[tap] = i32((share(skews, tap) * F64(1 << weight_bits)).round().to_int() else never)
  }

  weights
}

type Lateness = F64 where -0.25 <= it <= 0.25

// At the even tick, the value of the polynomial that's 1 at this neighbor, and 0 at every other
// tap.
fn share(skews: [Lateness; taps], neighbor: Tap) -> F64 {
  require neighbor != reach

  claim -8.0 <= result <= 8.0

  var product = 1.0
  for tap in 0..taps {
    if tap != neighbor {
      product *= time(skews, tap) / (time(skews, tap) - time(skews, neighbor))
    }
  }

  product
}

// When a tap's sample was taken, in ticks from the even one.
fn time(skews: [Lateness; taps], tap: Tap) -> F64 { F64(tap - reach) + skews[tap] }
