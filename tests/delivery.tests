// Calibration from a ramp as a driver delivers it: in numbered buffers, some of which may be lost.

import random { Rng }
import sim
import stagger { Buffer, Calibration, Format, calibrate }
import ../examples/simulated_rig { Rig }

type Count = Int where 1 <= it <= 8

const twelve_bits = Format { bits: 12 }

// What one buffer holds.
data Run { converter: Int, first: Size, codes: List<i16> }

// The samples from `first` to `last` of one of README.md's two converters.
fn run(converter: Int, first: Size, last: Size) -> Run {
  (first_tick, zero) = if converter == 0 { (1, 7) } else { (0, -7) }
  codes = List.filled_by(last + 1 - first, index => {
    tick = first_tick + 2 * (first + index)
    i16(((tick - 200) * 50).clamp(-1500, 1500) + zero)
  })

  Run { converter, first, codes }
}

fn calibrated(converters: Int, runs: [Run], format: Format = twelve_bits) -> Calibration {
  packed = runs.map(own => format.pack(own.codes))
  var buffers = List<Buffer>()
  for index, bytes in packed {
    buffers.push(Buffer { converter: runs[index].converter, first: runs[index].first, bytes })
  }

  calibrate(format, converters, buffers)
}

test "a sample that's lost before the ramp doesn't pass for a shorter delay" {
  expect calibrated(2, [run(0, 0, 19), run(0, 21, 199), run(1, 0, 199)]) fails :missing_sample(
    0,
    20,
  )
}

// Cuts the recordings at any samples, and mixes the converters' runs, each one's still in order.
fn cut_and_mixed(format: Format, recordings: [List<u8>], edit rng: Rng) -> List<Run> {
  var runs = List<Run>()
  for converter, bytes in recordings {
    longest = [3, 30, 1000][rng.below(3)]
    var first = 0, earliest_place = 0
    while first < format.count(bytes) {
      size = min(1 + rng.below(longest), format.count(bytes) - first)
      codes = List.filled_by(size, index => format.code_at(bytes, first + index))
      place = min(earliest_place + rng.below(4), runs.size)
      runs.insert(place, Run { converter, first, codes })
      (first, earliest_place) = (first + size, place + 1)
    }
  }

  runs
}

// The lowest converter that lacks a number from 0 to its last, and the first number that it lacks.
fn first_missing(converters: Int, runs: [Run]) -> (Int, Int)? {
  for converter in 0..converters {
    var numbers = Set<Int>()
    for own in runs {
      if own.converter != converter { continue }
      for index in 0..own.codes.size { numbers.add(own.first + index) }
    }

    for number in 0..=(numbers.keys().max() else 0) {
      if not numbers.has(number) { return (converter, number) }
    }
  }

  none
}

test "whichever samples are lost, on any rig, calibration is refused" (
  format: Format,
  count: Count,
  seed: Int,
) {
  var rig = Rig(format, count, 0.3, seed)
  recordings = rig.record_ramp(6 * count)
  var runs = cut_and_mixed(format, recordings, edit rig.rng)
  for _ in 0..=Sim.below(3) {
    if not runs.is_empty() { runs.remove(rig.rng.below(runs.size)) }
  }

  if first_missing(count, runs) is some((converter, number)) {
    expect calibrated(count, runs, format) fails :missing_sample(converter, number)
  }
}
