// Calibration from a ramp as a driver delivers it: in numbered buffers, some of which may be lost.

import random { Rng }
import sim
import stagger { Buffer, Calibration, Correction, Format, Refusal, Turn, calibrate, unity }
import ../examples/simulated_rig { Rig, as_buffers }
import ./helpers { Count }
import ./piece { Piece, buffers_of, whole_pieces }

const twelve_bits = Format { bits: 12 }

// The codes from `first` to `last` of one of README.md's two converters.
fn ramp_codes(converter: Int, first: Size, last: Size) -> List<i16> {
  (first_tick, zero) = if converter == 0 { (1, 7) } else { (0, -7) }
  List.filled_by(last + 1 - first, index => {
    tick = first_tick + 2 * (first + index)
    i16(((tick - 200) * 50).clamp(-1500, 1500) + zero)
  })
}

fn part(converter: Int, first: Size, last: Size) -> Piece {
  Piece { converter, first, bytes: twelve_bits.pack(ramp_codes(converter, first, last)) }
}

fn whole(converter: Int) -> Piece { part(converter, 0, 199) }

fn empty(converter: Int, first: Size) -> Piece { Piece { converter, first, bytes: [] } }

fn calibrated(converters: Int, pieces: [Piece], format: Format = twelve_bits) -> Calibration {
  calibrate(format, converters, buffers_of(pieces))
}

const truth = Calibration {
  format: twelve_bits,
  order: [
    Turn { converter: 1, correction: Correction { offset: 7 * unity } },
    Turn { converter: 0, correction: Correction { offset: -7 * unity } },
  ],
}

test "a complete recording gives the true calibration, whole or in mixed buffers" {
  expect calibrated(2, [whole(0), whole(1)]) == truth
  mixed = [
    part(1, 0, 100),
    part(0, 0, 20),
    empty(0, 5000),
    part(0, 21, 99),
    part(1, 101, 199),
    part(0, 100, 199),
  ]
  expect calibrated(2, mixed) == truth
}

test "a sample that's lost before the ramp doesn't pass for a shorter delay" {
  expect calibrated(2, [part(0, 0, 19), part(0, 21, 199), whole(1)]) fails :missing_sample(0, 20)
}

test "a late start is a gap, and the lowest-numbered converter with one is named" {
  expect calibrated(2, [whole(0), part(1, 3, 199)]) fails :missing_sample(1, 0)
  expect calibrated(2, [part(1, 3, 199), part(0, 0, 149), part(0, 151, 199)]) fails :missing_sample(
    0,
    150,
  )
}

test "a converter may end early, but not come back after a gap, however long" {
  expect calibrated(2, [part(0, 0, 179), whole(1)]) == truth
  far = Piece { converter: 0, first: each(1 << 55, 1 << 56), bytes: twelve_bits.pack([1507]) }
  expect calibrated(2, [part(0, 0, 179), whole(1), far]) fails :missing_sample(0, 180)
}

test "a converter that delivered nothing is missing number 0" {
  expect calibrated(3, [whole(0), whole(1)]) fails :missing_sample(2, 0)
  expect calibrated(2, [whole(0), empty(1, each(0, 7))]) fails :missing_sample(1, 0)
  expect calibrated(2, []) fails :missing_sample(0, 0)
}

test "a wrong number of converters comes before any other refusal" {
  converters = each(9, 0, -1, Int.max_value())
  expect calibrated(converters, [whole(0), whole(1)]) fails :converter_count
  expect calibrated(converters, [part(0, 1, 5), whole(0), whole(-1)]) fails :converter_count
}

test "a bad buffer is named, and comes before a gap" {
  start: List<Piece> = [part(0, 0, 19), part(0, 21, 199), part(1, 0, 100)]
  expect calibrated(2, start + [part(1, 100, 199)]) fails :out_of_order(3)
  expect calibrated(2, start + [part(each(2, 8, -1), 100, 199)]) fails :unknown_converter(3)
  expect calibrated(2, start + [empty(2, 0)]) fails :unknown_converter(3)

  // It would fill the gap, if it weren't late.
  expect calibrated(2, start + [part(0, 20, 20)]) fails :out_of_order(3)
}

test "a gap comes before a fault in the ramp, even on a higher converter" {
  var codes = ramp_codes(0, 0, 199)
  codes[5] = 2047
  clipped = Piece { converter: 0, first: 0, bytes: twelve_bits.pack(codes) }
  expect calibrated(2, [clipped, whole(1)]) fails :clipped(0)
  expect calibrated(2, [clipped, part(1, 0, 189), part(1, 191, 199)]) fails :missing_sample(1, 190)
}

test "bytes that don't make a whole sample are ignored" {
  // These would read as a spike.
  start = part(0, 0, 19).bytes + [0xff]
  (rest, other) = (part(0, 20, 199).bytes, whole(1).bytes)
  buffers = [
    Buffer { converter: 0, first: 0, bytes: start },
    Buffer { converter: 0, first: each(0, 20, 5000), bytes: [0xff] },
    Buffer { converter: 0, first: 20, bytes: rest },
    Buffer { converter: 1, first: 0, bytes: other },
  ]

  expect calibrate(twelve_bits, 2, buffers) == truth
}

test "a refusal's text gives its numbers" {
  expect "{Refusal.missing_sample(1, 190)}" == "converter 1 is missing sample number 190"
  expect "{Refusal.unknown_converter(3)}" == "buffer 3 is from an unknown converter"
  expect "{Refusal.out_of_order(3)}"
    == "buffer 3 starts before the end of its converter's previous one"
}

// Cuts the recordings at any samples, and mixes the converters' pieces, each one's still in order.
fn cut_and_mixed(format: Format, recordings: [List<u8>], edit rng: Rng) -> List<Piece> {
  var pieces = List<Piece>()
  for uncut in whole_pieces(recordings) {
    longest = [3, 30, 1000][rng.below(3)]
    var first = 0, earliest_place = 0
    while first < format.count(uncut.bytes) {
      size = min(1 + rng.below(longest), format.count(uncut.bytes) - first)
      place = min(earliest_place + rng.below(4), pieces.size)
      pieces.insert(place, uncut.cut(format, first, first + size))
      (first, earliest_place) = (first + size, place + 1)
    }
  }

  pieces
}

// The lowest converter that lacks a number from 0 to its last, and the first number that it lacks.
fn first_missing(format: Format, converters: Int, pieces: [Piece]) -> (Int, Int)? {
  for converter in 0..converters {
    var numbers = Set<Int>()
    for own in pieces {
      if own.converter != converter { continue }
      for index in 0..own.bytes.size * 8 / format.bits { numbers.add(own.first + index) }
    }

    for number in 0..=(numbers.keys().max() else 0) {
      if not numbers.has(number) { return (converter, number) }
    }
  }

  none
}

test "whichever samples are lost, on any rig, calibration is refused" (
  format: Format,
  count: Count,
  seed: Int,
) {
  var rig = Rig(format, count, 0.3, seed)
  recordings = rig.record_ramp(6 * count)
  var pieces = cut_and_mixed(format, recordings, edit rig.rng)
  for _ in 0..=Sim.below(3) {
    if not pieces.is_empty() { pieces.remove(rig.rng.below(pieces.size)) }
  }

  if first_missing(format, count, pieces) is some((converter, number)) {
    expect calibrated(count, pieces, format) fails :missing_sample(converter, number)
  }
}

type Answer = accepted(Calibration) | refused(Refusal)

test "however a complete recording is cut, it gets the same calibration or refusal" (
  format: Format,
  count: Count,
  seed: Int,
) {
  var rig = Rig(format, count, [0.0, 0.3, 2.0][Sim.below(3)], seed)

  // The first is a good ramp, and the others are too steep, too slow, too small and clipped.
  for (rounds, end) in [(6, 0.8), (1, 0.8), (300, 0.8), (6, 0.1), (6, 1.2)] {
    recordings = rig.record_ramp(rounds * count, -end, end)
    pieces = cut_and_mixed(format, recordings, edit rig.rng)
    uncut = Answer.accepted(calibrate(format, count, as_buffers(recordings))) catch refusal {
      Answer.refused(refusal)
    }

    cut = Answer.accepted(calibrated(count, pieces, format)) catch refusal {
      Answer.refused(refusal)
    }

    expect cut == uncut
  }
}
