// Decides the firing order and the delays, from where each buffer shows one and the same instant.
//
// A converter's lag is how many ticks further into its buffer the instant comes than in another's.

import ./calibration { Turn, max_converters }
import ./refusal { Refusal }

// Times here are in thousandths of a tick.
pub const tick = 1000

// A delay has to be a Size. This is far longer than any recording that fits in memory.
pub type Time = Int where -Size.largest() <= it <= Size.largest()

// How long after a buffer's sample 0 the instant may have come, allowing for every error.
pub data Window { earliest: Time, latest: Time }

// Returns the turns in firing order, with no corrections yet.
//
// The converters fire in a circle, so where a round starts is only a convention, and doesn't change
// the stream. Ending it on the converter with the least lag makes the delays as short as possible.
pub fn firing_order(windows: [Window]) -> List<Turn> fails Refusal {
  require 1 <= windows.size <= max_converters

  lags = windows.map(window => nearest_lag(windows[0], window))
  check_lags(windows, lags)
  turns_for(lags)
}

fn nearest_lag(a: Window, b: Window) -> Int {
  (b.earliest + b.latest - a.earliest - a.latest + tick).floor_div(2 * tick)
}

// Says whether `b` could show the instant exactly `lag` ticks later than `a` does.
fn allows(a: Window, b: Window, lag: Int) -> Bool {
  b.earliest - a.latest <= lag * tick <= b.latest - a.earliest
}

// Fails unless the lags fit the windows, and no others could.
fn check_lags(windows: [Window], lags: [Int]) fails Refusal {
  require lags.size == windows.size

  claim if succeeds {
    every b in 0..lags.size {
      every a in 0..b {
        rules_out_two_ticks(windows[a], windows[b], lags[b] - lags[a])
      }
    }
  }

  for b in 0..lags.size {
    for a in 0..b {
      lag = lags[b] - lags[a]

      // Moving just some of the converters by one tick would put two in one slot. So in any other
      // order, or with any other delays, some pair's lag differs by at least two.
      if allows(windows[a], windows[b], lag - 2) or allows(windows[a], windows[b], lag + 2) {
        fail :ambiguous_order(a, b)
      }

      if not allows(windows[a], windows[b], lag) { fail :uneven_timing(a, b) }

      // They seem to fire on the same tick of a round, so either could be first.
      if lag % lags.size == 0 { fail :ambiguous_order(a, b) }
    }
  }
}

fn turns_for(lags: [Int]) -> List<Turn> {
  require 1 <= lags.size <= max_converters

  claim has_lags(result, lags)

  count = lags.size
  least = lags.min() else panic("there's at least one converter")
  var order = List<Turn>()
  for slot in 0..count {
    invariant order.size == slot
    invariant every done in 0..slot {
      order[done].converter < count
        and order[done].delay * count - done == lags[order[done].converter] - (least + count - 1)
    }

    undelayed = least + count - 1 - slot
    converter = lags.find_where(lag => (lag - undelayed) % count == 0)
      else panic("no two share a slot, so each slot has one")
    order.push(Turn { converter, delay: (lags[converter] - undelayed) / count })
  }

  order
}

spec fn rules_out_two_ticks(a: Window, b: Window, lag: Int) -> Bool {
  (lag - 2) * tick < b.earliest - a.latest and b.latest - a.earliest < (lag + 2) * tick
}

// How far a converter's lag is from what its turn implies. A buffer shows the instant later if it's
// more delayed, or if its converter fires earlier.
spec fn excess(order: [Turn], lags: [Int], slot: Int) -> Int {
  require 0 <= slot < order.size, order[slot].converter < lags.size

  lags[order[slot].converter] - (order[slot].delay * order.size - slot)
}

// Says whether the turns describe a rig with these lags. Only the differences of lags matter.
spec fn has_lags(order: [Turn], lags: [Int]) -> Bool {
  order.size == lags.size
    and (every slot in 0..order.size { order[slot].converter < lags.size })
    and every slot in 0..order.size { excess(order, lags, slot) == excess(order, lags, 0) }
}

// Whatever the rig really is, if its converters take turns and each window holds the truth, then
// the answer is that rig or a refusal.
pub fn never_guesses(windows: [Window], instant: Int, true_lags: [Int]) -> ProofOnly<Bool> {
  proved require 1 <= windows.size <= max_converters, true_lags.size == windows.size
  proved require every c in 0..windows.size {
    windows[c].earliest <= instant + true_lags[c] * tick <= windows[c].latest
  }

  proved require every a in 0..windows.size {
    every b in 0..windows.size { a == b or (true_lags[b] - true_lags[a]) % windows.size != 0 }
  }

  claim result

  order = firing_order(windows) catch _ { return proof_only(true) }
  spec count = windows.size
  prove every s in 0..count {
    every t in 0..count {
      excess(order, true_lags, t) - excess(order, true_lags, s) <= 1
    }
  }

  proof no_slip_of_one_tick(order, true_lags)
  proof_only(has_lags(order, true_lags))
}

proof fn no_slip_of_one_tick(order: [Turn], lags: [Int]) {
  require 1 <= order.size <= max_converters, order.size == lags.size
  require every slot in 0..order.size { order[slot].converter < lags.size }
  require every a in 0..lags.size {
    every b in 0..lags.size { a == b or (lags[b] - lags[a]) % lags.size != 0 }
  }

  require every s in 0..order.size {
    every t in 0..order.size { s == t or order[s].converter != order[t].converter }
  }

  require every s in 0..order.size {
    every t in 0..order.size { excess(order, lags, t) - excess(order, lags, s) <= 1 }
  }

  claim has_lags(order, lags)

  // A converter that gained a tick on the one before it would share that one's slot. That holds all
  // the way around the circle, so none can lose a tick either.
  last = order.size - 1
  prove every s in 0..last { excess(order, lags, s + 1) <= excess(order, lags, s) }

  prove excess(order, lags, 0) <= excess(order, lags, last)
}
