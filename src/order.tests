import random

fn around(times: [Int], doubt: Int) -> List<Window> {
  times.map(time => Window { earliest: time - doubt, latest: time + doubt })
}

fn converters_and_delays(windows: [Window]) -> List<(Int, Int)> {
  firing_order(windows).map(turn => (Int(turn.converter), Int(turn.delay)))
}

test "with no delays, the converter that fires first shows the instant furthest into its buffer" {
  expect converters_and_delays(around([51_300, 50_300, 52_300], 100)) == [(2, 0), (0, 0), (1, 0)]
}

test "each whole round of lag is a sample of delay" {
  expect converters_and_delays(around([57_300, 50_300, 55_300], 100)) == [(2, 1), (0, 2), (1, 0)]
}

test "one converter has only one order, however vague its window is" {
  expect converters_and_delays(around([0], 99_000)) == [(0, 0)]
}

test "windows are refused as soon as they allow two converters to swap" {
  expect converters_and_delays(around([0, 1000, 2000], 999)) == [(2, 0), (1, 0), (0, 0)]
  expect firing_order(around([0, 1000, 2000], 1000)) fails :ambiguous_order(0, 1)
}

test "a tie is refused, even if the buffers have different delays" {
  expect firing_order(around([0, 1000, each(1000, 4000, -2000)], 10)) fails :ambiguous_order(1, 2)
}

test "a converter that fires between two ticks is refused" {
  expect firing_order(around([0, 1500], 100)) fails :uneven_timing(0, 1)
}

test "two converters that each fit the first must also fit each other" {
  expect firing_order(around([0, 850, 2150], 100)) fails :uneven_timing(1, 2)
}

test "a vague converter doesn't get two others blamed for their clocks" {
  // The converters fire at 0, 1000 and 2000, and each window holds that.
  windows = around([500], 600) + around([1050, 1950], 100)
  expect firing_order(windows) fails :ambiguous_order(0, _)
}

test "any rig is found from times that are good to a quarter of a tick" (seed: Int) {
  var rng = random.new(seed)
  count = rng.between(1, 8)
  var order = List.filled_by(count, converter => Turn { converter, delay: rng.below(50) })
  rng.shuffle(edit order)
  order[count - 1].delay = 0

  instant = rng.between(-99_999, 99_999)
  var windows = List.filled(count, Window { earliest: 0, latest: 0 })
  for slot, turn in order {
    earliest = instant + (turn.delay * count - slot) * tick - 750 + rng.between(-249, 249)
    windows[turn.converter] = Window { earliest, latest: earliest + 1500 }
  }

  expect firing_order(windows) == order
}
