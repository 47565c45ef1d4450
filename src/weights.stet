// Works out how much each of a sample's neighbors counts, in moving it to its even tick.
//
// One polynomial passes through the sample and its neighbors, each at the time that it was really
// taken. The weights give that polynomial's value at the even tick (Lagrange interpolation).

import ./calibration { Calibration, reach }

// The samples that go into one level. They're numbered from the earliest, so its own is `reach`.
pub const taps = 2 * reach + 1

pub type Tap = Int where 0 <= it < taps

// Each neighbor's weight applies to its difference from the sample, so the sample's own is 0.
pub fn weights_for(calibration: Calibration, slot: Size) -> [F32; taps] {
  claim every weight in result { -8.0 <= weight <= 8.0 }
  claim never panics
  claim terminates

  order = calibration.order
  var skews: [Lateness; taps] = [0.0; taps], weights = [F32(0.0); taps]
  for tap in 0..taps {
    skews[tap] = F64(order[(slot + tap - reach).floor_mod(order.size)].skew)
  }

  for tap in 0..taps {
    if tap != reach { weights[tap] = F32(share(skews, tap)) }
  }

  weights
}

type Lateness = F64 where -0.25 <= it <= 0.25

// At the even tick, the value of the polynomial that's 1 at this neighbor, and 0 at every other
// tap.
fn share(skews: [Lateness; taps], neighbor: Tap) -> F64 {
  require neighbor != reach

  claim -7.5 <= result <= 7.5

  var product = 1.0
  for tap in 0..taps {
    if tap != neighbor {
      product *= time(skews, tap) / (time(skews, tap) - time(skews, neighbor))
    }
  }

  product
}

// When a tap's sample was taken, in ticks from the even one.
fn time(skews: [Lateness; taps], tap: Tap) -> F64 { F64(tap - reach) + skews[tap] }
