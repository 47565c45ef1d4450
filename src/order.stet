// Decides the firing order and the delays, from where each buffer shows one and the same instant.
//
// A converter's lag is how many ticks further into its buffer the instant comes than in another's.

part proofs/order

import ./calibration { Turn, is_firing_order, max_converters }
import ./refusal { Refusal }

// Times here are in thousandths of a tick.
pub const tick = 1000

// A delay has to be a Size. This is far longer than any recording that fits in memory.
pub type Time = Int where -Size.largest() <= it <= Size.largest()

// In ticks. Any two windows are this close.
type Lag = Int where -(1 << 48) <= it <= 1 << 48

// How long after a buffer's sample 0 the instant may have come, allowing for every error.
pub data Window { earliest: Time, latest: Time }

// Returns the turns in firing order, with no corrections yet.
//
// The converters fire in a circle, so where a round starts is only a convention, and doesn't change
// the stream. Ending it on the converter with the least lag makes the delays as short as possible.
pub fn firing_order(windows: [Window]) -> List<Turn> fails Refusal {
  require 1 <= windows.size <= max_converters

  claim if fails error { error is :ambiguous_order(_, _) | :uneven_timing(_, _) }

  // Whatever the rig really is, if it fits the windows then the answer is that rig or a refusal.
  claim every truth: Timing {
    if succeeds and truth.fits(windows) { has_lags(result, truth.lags) }
  }

  claim every truth: Timing {
    if truth.is_clear_from(windows) { succeeds }
  }

  // The clocks are only blamed if no evenly timed rig fits.
  claim every truth: Timing {
    if truth.fits(windows) { never fails :uneven_timing(_, _) }
  }

  claim if succeeds { result.size == windows.size and is_firing_order(result) }
  claim if succeeds { result[result.size - 1].delay == 0 }
  claim never panics
  claim terminates

  lags = windows.map(window => nearest_lag(windows[0], window))

  check_lags(windows, lags)
  order = turns_for(lags)
  prove every truth: Timing {
    if truth.fits(windows) { has_lags(order, truth.lags) }
  } by {
    never_guesses(windows, lags, order, truth)
  }

  order
}

fn nearest_lag(a: Window, b: Window) -> Lag {
  (b.earliest + b.latest - a.earliest - a.latest + tick).floor_div(2 * tick)
}

// Says whether `b` could show the instant exactly `lag` ticks later than `a` does.
fn allows(a: Window, b: Window, lag: Int) -> Bool {
  b.earliest - a.latest <= lag * tick <= b.latest - a.earliest
}

// Fails unless the lags fit the windows, and no others could.
fn check_lags(windows: [Window], lags: [Lag]) fails Refusal {
  require lags.size == windows.size

  claim succeeds == are_settled(windows, lags)
  claim every truth: Timing {
    if truth.fits(windows) { never fails :uneven_timing(_, _) }
  }

  claim never panics

  for b in 0..lags.size {
    for a in 0..b {
      lag = lags[b] - lags[a]

      // Moving just some of the converters by one tick would put two in one slot. So in any other
      // order, or with any other delays, some pair's lag differs by at least two.
      if allows(windows[a], windows[b], lag - 2) or allows(windows[a], windows[b], lag + 2) {
        fail :ambiguous_order(a, b)
      }

      if not allows(windows[a], windows[b], nearest_lag(windows[a], windows[b])) {
        fail :uneven_timing(a, b)
      }

      // These two fit each other, but converter 0 is too vague for their lags to be taken from it.
      if not allows(windows[a], windows[b], lag) { fail :ambiguous_order(0, b) }

      // They seem to fire on the same tick of a round, so either could be first.
      if lag % lags.size == 0 { fail :ambiguous_order(a, b) }
    }
  }
}

fn turns_for(lags: [Lag]) -> List<Turn> {
  require 1 <= lags.size <= max_converters
  proved require take_turns(lags)

  claim has_lags(result, lags) and is_firing_order(result) and result[lags.size - 1].delay == 0
  claim never panics

  count = lags.size
  least = lags.min() else never
  var order = List<Turn>()
  for slot in 0..count {
    invariant order.size == slot
    invariant every done in 0..slot {
      order[done].converter < count
        and order[done].delay * count - done == lags[order[done].converter] - (least + count - 1)
    }

    undelayed = least + count - 1 - slot
    proof each_slot_is_taken(lags, undelayed)
    converter = lags.find_where(lag => (lag - undelayed) % count == 0) else never
    order.push(Turn { converter, delay: (lags[converter] - undelayed) / count })
  }

  order
}

// How a rig might really be timed. Its converter `c` shows the instant `lags[c]` ticks after this.
pub spec data Timing { instant: Int, lags: List<Int> }

// Says whether its converters take turns, and each one's window holds the truth.
pub spec fn Timing.fits(self, windows: [Window]) -> Bool {
  @lags.size == windows.size
    and (every c in 0..windows.size {
      windows[c].earliest <= @instant + @lags[c] * tick <= windows[c].latest
    })
    and take_turns(@lags)
}

// Says whether each window is also at most a tick and a half wide, and its middle is less than a
// quarter of a tick from the truth.
pub spec fn Timing.is_clear_from(self, windows: [Window]) -> Bool {
  @fits(windows) and every c in 0..windows.size {
    error = windows[c].earliest + windows[c].latest - 2 * (@instant + @lags[c] * tick)
    windows[c].latest - windows[c].earliest <= 3 * tick / 2 and -tick / 2 < error < tick / 2
  }
}

spec fn take_turns(lags: [Int]) -> Bool {
  every a in 0..lags.size {
    every b in 0..lags.size { a == b or (lags[b] - lags[a]) % lags.size != 0 }
  }
}

// How far a converter's lag is from what its turn implies. A buffer shows the instant later if it's
// more delayed, or if its converter fires earlier.
spec fn excess(order: [Turn], lags: [Int], slot: Int) -> Int {
  require 0 <= slot < order.size, order[slot].converter < lags.size

  lags[order[slot].converter] - (order[slot].delay * order.size - slot)
}

// Says whether the turns describe a rig with these lags. Only the differences of lags matter.
pub spec fn has_lags(order: [Turn], lags: [Int]) -> Bool {
  order.size == lags.size
    and (every slot in 0..order.size { order[slot].converter < lags.size })
    and every slot in 0..order.size { excess(order, lags, slot) == excess(order, lags, 0) }
}
