// The proofs about `calibrate` suppose that each window holds the truth. These tests try that.

import math { tau }
import sim
import ../examples/simulated_rig { Rig, as_buffers }

fn surveyed(format: Format, recordings: [List<u8>]) -> Survey {
  survey(format, recordings.size, as_buffers(recordings), Tolerances {})
}

// The instants that a converter's window allows, given how it's really timed.
fn instants(rig: Rig, windows: [Window]) -> List<Window> {
  List.filled_by(windows.size, converter => {
    (channel, window) = (rig.channels[converter], windows[converter])
    lag = (channel.delay * windows.size - channel.slot) * tick
    Window { earliest: window.earliest - lag, latest: window.latest - lag }
  })
}

test "the windows hold the truth, however poor the ramp" (
  format: Format,
  count: ConverterCount,
  seed: Int,
) {
  var rig = Rig(format, count, [0.0, 0.2, 0.6, 2.0, 10.0][Sim.below(5)], seed)
  for edit channel in rig.channels {
    // These reach the limits of the default tolerances.
    channel.skew *= 5.0
    channel.bow = [-0.5, 0.0, 0.5][Sim.below(3)]
  }

  for ticks in [30, 100, 300, 1000, 3000] {
    found = surveyed(format, rig.record_ramp(ticks, -0.3, 0.4)) catch _ { continue }
    allowed = instants(rig, found.windows())
    expect allowed.all(a => allowed.all(b => a.earliest <= b.latest))
  }
}

type Wander = hum | drift | settling | jump

// How far it moves the zero, at a time that's 0 to 1 along a ramp of `rounds`. At any `pace` from 0
// to 1, it shows in the rests. One that didn't would look just like another gain and timing.
fn Wander.at(self, time: F64, rounds: Int, pace: F64) -> F64 {
  match self {
    :hum => (tau * (time * (0.5 + pace) + 7.0 * pace)).sin()
    :drift => time * pace / 3.0
    :settling => (time * pace).clamp(-1.0, 0.0)
    :jump => if (time - 1.125) * F64(rounds) > 60.0 + 100.0 * pace { 1.0 } else { 0.0 }
  }
}

fn expect_truth_despite(wander: Wander, count: ConverterCount, noise: F64, seed: Int) {
  var rig = Rig(Format { bits: 12 }, count, noise, seed)
  sizes = List.filled_by(count, _ => noise * (6.0 * rig.rng.float() - 3.0) / 2047.0)
  paces = List.filled_by(count, _ => rig.rng.float())
  for ticks in [30, 100, 300, 1000] {
    recordings = rig.record_shapes(ticks, (converter, time) => {
      shift = sizes[converter] * wander.at(time, ticks / count, paces[converter])
      -0.8 + 1.6 * time.clamp(0.0, 1.0) + shift
    })

    found = surveyed(rig.format, recordings) catch :no_rest(_) { continue }
    allowed = instants(rig, found.windows())
    expect allowed.all(a => allowed.all(b => a.earliest <= b.latest))
  }
}

test "the windows hold the truth when each converter's zero wanders" (wander: Wander, seed: Int) {
  expect_truth_despite(wander, 2 + Sim.below(3), [0.6, 2.0, 10.0][Sim.below(3)], seed)
}

test "the windows hold the truth when the rests only show the crests of a slow hum" {
  expect_truth_despite(:hum, 2, 10.0, -8)
}

test "converters that saw the same ramp are never said to differ, even if it's poor or curved" (
  format: Format,
  count: ConverterCount,
  seed: Int,
) {
  var rig = Rig(format, count, [0.0, 0.2, 0.6, 2.0, 10.0][Sim.below(5)], seed)
  for edit channel in rig.channels { channel.bow = [-0.5, 0.0, 0.5][Sim.below(3)] }
  curve = [0.0, 0.05, 0.5][Sim.below(3)]
  for rounds in [5, 10, 100] {
    recordings = rig.record_shapes(rounds * count, (_, time) => {
      progress = time.clamp(0.0, 1.0)
      -0.8 + 1.6 * (progress + curve * progress * (1.0 - progress))
    })

    _ = surveyed(format, recordings) catch refusal { expect refusal is not :different_ramps(_, _) }
  }
}

test "a good ramp gives windows that are clear enough to be accepted" (
  count: ConverterCount,
  seed: Int,
) {
  format = Format { bits: 12 + Sim.below(5) }
  var rig = Rig(format, count, F64(Sim.below(11)) / 10.0, seed)
  found = surveyed(format, rig.record_ramp(10 * count))
  allowed = instants(rig, found.windows())
  middles = allowed.map(window => (window.earliest + window.latest) / 2)
  expect allowed.all(window => window.latest - window.earliest <= 3 * tick / 2)
  expect allowed.all(window => window.earliest <= middles[0] <= window.latest)
  expect middles.all(middle => (middle - middles[0]).abs() < tick / 4 - 1)
}
