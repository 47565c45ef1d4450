// Decides the firing order and the delays, from where each buffer shows one and the same instant.

import ./calibration { Turn, max_converters }
import ./refusal { Refusal }

// Times here are in thousandths of a tick.
pub const tick = 1000

// How long after a buffer's sample 0 the instant may have come, allowing for every error.
pub data Window { earliest: Int, latest: Int }

// Says whether `b` could show the instant exactly `lag` ticks later than `a` does.
spec fn allows(a: Window, b: Window, lag: Int) -> Bool {
  b.earliest - a.latest <= lag * tick <= b.latest - a.earliest
}

// Returns the turns in firing order, with no corrections yet.
//
// The converters fire in a circle, so where a round starts is only a convention, and doesn't change
// the stream. Ending it on the converter with the least lag makes the delays as short as possible.
pub fn firing_order(windows: [Window]) -> List<Turn> fails Refusal {
  require 1 <= windows.size <= max_converters

  turns_for(only_lags(windows))
}

// The one lag that two windows allow. It fails if they allow several, or none.
fn only_lag(windows: [Window], a: Size, b: Size) -> Int fails Refusal {
  require a < windows.size, b < windows.size

  claim if succeeds {
    every lag: Int { allows(windows[a], windows[b], lag) == (lag == result) }
  }

  least = (windows[b].earliest - windows[a].latest).ceil_div(tick)
  most = (windows[b].latest - windows[a].earliest).floor_div(tick)
  if least < most { fail :ambiguous_order(a, b) }
  if least > most { fail :uneven_timing(a, b) }
  least
}

// How many ticks each converter lags behind converter 0. Every pair has to agree with the answer.
fn only_lags(windows: [Window]) -> List<Int> fails Refusal {
  claim if succeeds {
    result.size == windows.size and every b in 0..windows.size {
      every a in 0..b { is_only_lag(windows[a], windows[b], result[b] - result[a]) }
    }
  }

  var lags = List<Int>()
  for b in 0..windows.size {
    lag = if b == 0 { 0 } else { only_lag(windows, 0, b) }
    for a in 0..b {
      if only_lag(windows, a, b) != lag - lags[a] { fail :uneven_timing(a, b) }

      // They fire on the same tick of a round, so either could be first.
      if (lag - lags[a]) % windows.size == 0 { fail :ambiguous_order(a, b) }
    }

    lags.push(lag)
  }

  lags
}

spec fn is_only_lag(a: Window, b: Window, lag: Int) -> Bool {
  allows(a, b, lag) and not allows(a, b, lag - 1) and not allows(a, b, lag + 1)
}

// A buffer shows the instant later if it's more delayed, or if its converter fires earlier.
spec fn lag_of(order: [Turn], slot: Int) -> Int {
  require 0 <= slot < order.size

  order[slot].delay * order.size - slot
}

fn turns_for(lags: [Int]) -> List<Turn> {
  require 1 <= lags.size <= max_converters

  claim result.size == lags.size
  claim every slot in 0..result.size { result[slot].converter < lags.size }
  claim every slot in 0..result.size {
    lag_of(result, slot) - lag_of(result, 0)
      == lags[result[slot].converter] - lags[result[0].converter]
  }

  count = lags.size
  least = lags.min() else panic("there's at least one converter")
  var order = List<Turn>()
  for slot in 0..count {
    invariant order.size == slot
    invariant every done in 0..slot {
      order[done].converter < count
        and order[done].delay * count - done == lags[order[done].converter] - (least + count - 1)
    }

    undelayed = least + count - 1 - slot
    converter = lags.find_where(lag => (lag - undelayed) % count == 0)
      else panic("no two share a slot, so each slot has one")
    order.push(Turn { converter, delay: (lags[converter] - undelayed) / count })
  }

  order
}

// Whatever the rig really is, if each window holds the truth then the answer is that rig or a
// refusal.
pub proof fn never_guesses(windows: [Window], instant: Int, true_lags: [Int]) {
  require 1 <= windows.size <= max_converters, true_lags.size == windows.size
  require every c in 0..windows.size {
    windows[c].earliest <= instant + true_lags[c] * tick <= windows[c].latest
  }

  claim if accepted(windows) is some(order) {
    every slot in 0..order.size {
      lag_of(order, slot) - lag_of(order, 0)
        == true_lags[order[slot].converter] - true_lags[order[0].converter]
    }
  }
}

fn accepted(windows: [Window]) -> List<Turn>? {
  require 1 <= windows.size <= max_converters

  firing_order(windows) catch _ { return none }
}
