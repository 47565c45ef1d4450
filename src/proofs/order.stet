// Why an order that's accepted is the only one that fits, and why a clear one is accepted.

part of order

// Says whether the lags fit the windows, with no two in one slot and no room for a slip of two
// ticks.
spec fn are_settled(windows: [Window], lags: [Int]) -> Bool {
  require lags.size == windows.size

  every b in 0..lags.size {
    every a in 0..b {
      is_settled(windows[a], windows[b], lags[b] - lags[a], lags.size)
    }
  }
}

spec fn is_settled(a: Window, b: Window, lag: Int, count: Int) -> Bool {
  require count > 0

  (lag - 2) * tick < b.earliest - a.latest <= lag * tick
    and lag * tick <= b.latest - a.earliest < (lag + 2) * tick
    and lag % count != 0
}

// No two converters share a slot, and there are as many slots as converters.
proof fn each_slot_is_taken(lags: [Int], undelayed: Int) {
  require 1 <= lags.size <= max_converters, take_turns(lags)

  claim any lag in lags { (lag - undelayed) % lags.size == 0 }

  count = lags.size
  pigeonhole_in_range(lags, lag => slot_of(lag - undelayed, count), 0, count)
}

spec fn slot_of(lag: Int, count: Int) -> Int {
  if count > 0 { lag.floor_mod(count) } else { 0 }
}

proof fn never_guesses(windows: [Window], lags: [Int], order: [Turn], truth: Timing) {
  require lags.size == windows.size, are_settled(windows, lags), truth.fits(windows)
  require order.size <= max_converters, is_firing_order(order), has_lags(order, lags)

  claim has_lags(order, truth.lags)

  // The windows leave no room for any pair's lag to be two ticks off.
  prove every s in 0..order.size {
    every t in 0..order.size {
      excess(order, truth.lags, t) - excess(order, truth.lags, s) <= 1
    }
  }

  no_slip_of_one_tick(order, truth.lags)
}

proof fn no_slip_of_one_tick(order: [Turn], lags: [Int]) {
  require 1 <= order.size <= max_converters, order.size == lags.size
  require every slot in 0..order.size { order[slot].converter < lags.size }
  require every a in 0..lags.size {
    every b in 0..lags.size { a == b or (lags[b] - lags[a]) % lags.size != 0 }
  }

  require every s in 0..order.size {
    every t in 0..order.size { s == t or order[s].converter != order[t].converter }
  }

  require every s in 0..order.size {
    every t in 0..order.size { excess(order, lags, t) - excess(order, lags, s) <= 1 }
  }

  claim has_lags(order, lags)

  // A converter that gained a tick on the one before it would share that one's slot. That holds all
  // the way around the circle, so none can lose a tick either.
  last = order.size - 1
  prove every s in 0..last { excess(order, lags, s + 1) <= excess(order, lags, s) }

  prove excess(order, lags, 0) <= excess(order, lags, last)
}
