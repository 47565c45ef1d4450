// Works out how much each of a sample's neighbors counts, in moving it to its even tick.
//
// One polynomial passes through the sample and its neighbors, each at the time that it was really
// taken. The weights give that polynomial's value at the even tick (Lagrange interpolation).

import ./calibration { Calibration, reach }

// The samples that go into one level. They're numbered from the earliest, so its own is `reach`.
pub const taps = 2 * reach + 1

pub type Tap = Int where 0 <= it < taps

// Each neighbor's weight applies to its difference from the sample, so the sample's own is 0.
pub fn weights_for(calibration: Calibration, slot: Size) -> [F32; taps] {
  claim never panics
  claim terminates

  // When each sample was taken, in ticks from the even one.
  var times = [0.0; taps], weights = [F32(0.0); taps]
  for tap in 0..taps {
    turn = calibration.order[(slot + tap - reach).floor_mod(calibration.order.size)]
    times[tap] = F64(tap - reach) + F64(turn.skew)
  }

  for tap in 0..taps {
    if tap != reach { weights[tap] = F32(share(times, tap)) }
  }

  weights
}

// The value at time 0 of the polynomial that's 1 at this neighbor, and 0 at every other tap.
fn share(times: [F64; taps], neighbor: Tap) -> F64 {
  var product = 1.0
  for tap, time in times {
    if tap != neighbor { product *= time / (time - times[neighbor]) }
  }

  product
}
