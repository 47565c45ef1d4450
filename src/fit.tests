// The proofs about `calibrate` suppose that each window holds the truth. These tests try that.

import sim
import ../examples/simulated_rig { Rig }

// The instants that a converter's window allows, given how it's really timed.
fn instants(rig: Rig, windows: [Window]) -> List<Window> {
  List.filled_by(windows.size, converter => {
    (channel, window) = (rig.channels[converter], windows[converter])
    lag = (channel.delay * windows.size - channel.slot) * tick
    Window { earliest: window.earliest - lag, latest: window.latest - lag }
  })
}

test "the windows hold the truth, however poor the ramp" (
  format: Format,
  count: ConverterCount,
  seed: Int,
) {
  var rig = Rig(format, count, [0.0, 0.2, 0.6, 2.0, 10.0][Sim.below(5)], seed)
  for edit channel in rig.channels {
    // These reach the limits of the default tolerances.
    channel.skew *= 5.0
    channel.bow = [-0.5, 0.0, 0.5][Sim.below(3)]
  }

  for ticks in [30, 100, 300, 1000, 3000] {
    found = survey(format, rig.record_ramp(ticks, -0.3, 0.4), Tolerances {}) catch _ { continue }
    allowed = instants(rig, found.windows)
    expect allowed.all(a => allowed.all(b => a.earliest <= b.latest))
  }
}

test "a good ramp gives windows that are clear enough to be accepted" (
  count: ConverterCount,
  seed: Int,
) {
  format = Format { bits: 12 + Sim.below(5) }
  var rig = Rig(format, count, F64(Sim.below(11)) / 10.0, seed)
  found = survey(format, rig.record_ramp(10 * count), Tolerances {})
  allowed = instants(rig, found.windows)
  middles = allowed.map(window => (window.earliest + window.latest) / 2)
  expect allowed.all(window => window.latest - window.earliest <= 3 * tick / 2)
  expect allowed.all(window => window.earliest <= middles[0] <= window.latest)
  expect middles.all(middle => (middle - middles[0]).abs() < tick / 4 - 1)
}
