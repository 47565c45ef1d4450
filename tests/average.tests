// The averages of a stream, for a slower control loop.

import stagger {
  Averager, Buffer, Calibration, Combiner, Correction, Format, GroupSize, Sample, Turn, unity,
}
import ./samples { shown }

const format = Format { bits: 12 }

fn rig_of(converters: Size) -> Calibration {
  Calibration { format, order: List.filled_by(converters, converter => Turn { converter }) }
}

// The codes of the small rig's two converters.
const rising: List<List<i16>> = [[10, 30, 50, 70, 90, 110], [20, 40, 60, 80, 100, 120]]

// The stream's parts: one for each of `blocks` blocks, and then one for the end of the shot.
fn parts_of(calibration: Calibration, codes: [List<i16>], blocks: Int = 1) -> List<List<Sample>> {
  packed = codes.map(it => calibration.format.pack(it))
  var buffers = List<Buffer>(), combiner = Combiner(calibration), parts = List<List<Sample>>()
  for converter, bytes in packed { buffers.push(Buffer { converter, first: 0, bytes }) }
  for _ in 0..blocks {
    parts.push(combiner.combine(codes[0].size / blocks, buffers))
  }

  parts + [combiner.finish()]
}

// The averages that come with each part.
fn averages(group_size: GroupSize, parts: [List<Sample>]) -> List<Text> {
  var averager = Averager(group_size)
  parts.map(part => shown(averager.average(part)))
}

test "groups of four give three averages, beside the full stream" {
  parts = parts_of(rig_of(2), rising)
  expect averages(4, parts) == ["25 65 105", ""]
  expect parts.map(shown) == ["10 20 30 40 50 60 70 80 90 100 110 120", ""]
}

test "each average comes with the block that completes its group" {
  expect averages(3, parts_of(rig_of(2), rising, blocks: 3)) == ["20", "50", "80 110", ""]
}

test "groups of one are the stream, and samples that are left over give no average" {
  parts = parts_of(rig_of(2), rising)
  expect averages(1, parts) == parts.map(shown)
  expect averages(5, parts) == ["30 80", ""]
  expect averages(13, parts) == ["", ""]
}

test "it's the corrected levels that are averaged" {
  var rig = rig_of(2)
  rig.order[1].correction = Correction { gain: unity * 3 / 2, offset: -4 * unity }
  expect averages(4, parts_of(rig, rising)) == ["30.5 80.5 130.5", ""]
}

test "a tie goes to the even number of sixteenths" {
  var codes = List.filled(128, i16(0))
  (codes[0], codes[32], codes[64], codes[96]) = (1, 3, -1, -3)
  expect averages(32, parts_of(rig_of(1), [codes])) == ["0 0.125 0 -0.125", ""]
}

test "the largest group spans two blocks, and keeps a steady level" {
  codes = List.filled(8, List.filled(4 * 4096, i16(1000)))
  expect averages(65_536, parts_of(rig_of(8), codes, blocks: 4)) == ["", "1000", "", "1000", ""]
}

test "a group has from 1 to 65,536 ticks" {
  expect GroupSize.of(each(-1, 0, 65_537)) is none
  expect GroupSize.of(1) == 1 and GroupSize.of(65_536) == 65_536
}

test "the averages go at the start of my slice, which only needs room for them" {
  stream = parts_of(rig_of(2), rising)[0]
  var averager = Averager(3), out = [stagger.hole; 3]
  expect averager.average_into(stream[..2], edit out[..0]) == 0
  expect averager.average_into(stream[2..7], edit out) == 2 and shown(out) == "20 50 _"
  expect averager.average_into([], edit out) == 0
  expect averager.average_into(stream[7..], edit out[1..]) == 2 and shown(out) == "20 80 110"
}

test "a group with a hole gives a hole, and the later ones keep their places" {
  packed = [format.pack(rising[0][..2]), format.pack(rising[0][3..]), format.pack(rising[1])]
  var combiner = Combiner(rig_of(2))
  stream = combiner.combine(6, [
    Buffer { converter: 0, first: 0, bytes: packed[0] },
    Buffer { converter: 0, first: 3, bytes: packed[1] },
    Buffer { converter: 1, first: 0, bytes: packed[2] },
  ])

  expect averages(4, [stream[..5], stream[5..]]) == ["25", "_ 105"]
}

test "a group with a clipped sample gives a clipped average" {
  var codes = rising
  codes[0][2] = 2047
  expect averages(4, parts_of(rig_of(2), codes)) == ["25 564.25! 105", ""]
}

test "a converter that's stuck inside its range gives good samples and good averages" {
  parts = parts_of(rig_of(2), [[0, 0, 0, 0], [1000, 1000, 1000, 1000]])
  expect parts.map(shown) == ["0 1000 0 1000 0 1000 0 1000", ""]
  expect averages(4, parts) == ["500 500", ""]
}

test "groups count from position 0, through the latency, and the shot's end can complete one" {
  var rig = rig_of(2)
  rig.order[0].skew = 0.125
  parts = parts_of(rig, List.filled(2, List.filled(6, i16(70))))
  expect parts.map(shown) == ["_ _ _ _ 70? 70? 70? 70? 70 70 70 70", "70? 70? 70? 70?"]
  expect averages(4, parts) == ["_ 70? 70", "70?"]
  expect averages(5, parts) == ["_ 70?", "70?"]
}

test "a hole outranks a clipped sample, and that an untimed one" {
  var rig = rig_of(1)
  rig.order[0].skew = 0.125
  stream = parts_of(rig, [[2047, 47]]).join([])
  expect shown(stream) == "_ _ _ _ 2047! 47?"
  expect averages(6, [stream]) == ["_"] and averages(2, [stream]) == ["_ _ 1047!"]
}

test "the largest steady levels are exact in the largest group" {
  sign = each(1, -1)
  correction = Correction { gain: unity * 3 / 2, offset: i32(sign * 16_000 * unity) }
  rig = Calibration { format: Format { bits: 16 }, order: [Turn { converter: 0, correction }] }
  parts = parts_of(rig, [List.filled(65_536, i16(sign * 32_766))])
  expect averages(65_536, parts) == ["{sign * 65_149}", ""]
}
