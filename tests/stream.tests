// The rules of the combined stream, tried on generated rigs and shots.

import random { Rng }
import stagger {
  Averager, Buffer, Calibration, ClockSkew, Combiner, Correction, Format, Sample, Turn, unity,
}
import ./helpers { Count }
import ./piece { Piece, buffers_of }
import ./plain { Reading }
import ./samples { readings }

data Shot { calibration: Calibration, rounds: Size, pieces: List<Piece> }

// Favors short lengths, but also reaches past two of the combiner's tiles.
fn any_length(edit rng: Rng) -> Size {
  limit = [3, 20, 150, 1200][rng.below(4)]
  rng.below(limit)
}

fn any_shot(format: Format, count: Count, edit rng: Rng) -> Shot {
  shot_with(format, count, any_length(edit rng), 0, edit rng)
}

// Its delays are short and its buffers long, so the work goes to and fro between weaver and lines.
fn any_steady_shot(format: Format, count: Count, edit rng: Rng) -> Shot {
  shot_with(format, count, 8, 200, edit rng)
}

fn shot_with(format: Format, count: Count, max_delay: Size, min_size: Size, edit rng: Rng) -> Shot {
  min_rounds = 2 * min_size + any_length(edit rng) + any_length(edit rng)
  var order = List<Turn>(), pieces = List<Piece>(), rounds = 0
  for converter in 0..count {
    gain = i32(rng.between(unity / 2, unity * 3 / 2))
    offset = i32(rng.between(-16_000 * unity, 16_000 * unity))
    delay = rng.between(0, max_delay)
    order.push(Turn { converter, delay, correction: Correction { gain, offset } })

    var first = 0
    while first < min_rounds {
      if rng.chance(0.2) { first += any_length(edit rng) }  // It stalls.
      size = min_size + any_length(edit rng)
      pieces.push(Piece { converter, first, bytes: rng.bytes(size) })
      first += size * 8 / format.bits
    }

    rounds = max(rounds, first)
  }

  rng.shuffle(edit order)
  if rng.chance(0.5) { pieces.sort_by(piece => piece.first) }
  Shot { calibration: Calibration { format, order }, rounds, pieces }
}

fn Shot.buffers(self) -> List<Buffer> { buffers_of(@pieces) }

fn Shot.combine_in_any_blocks(self, edit rng: Rng) -> List<Sample> {
  buffers = @buffers()
  var combiner = Combiner(@calibration), stream = List<Sample>()
  while combiner.next < @rounds {
    rounds = min(any_length(edit rng), @rounds - combiner.next)
    stream.append(combiner.combine(rounds, buffers))
  }

  stream + combiner.finish()
}

// Gives each block only the samples that belong to it, packed afresh, as a driver would.
fn Shot.combine_live(self, block_size: fn() -> Size) -> List<Sample> {
  var combiner = Combiner(@calibration), stream = List<Sample>()
  while combiner.next < @rounds {
    rounds = min(block_size(), @rounds - combiner.next)
    block = @cut(combiner.next, combiner.next + rounds)
    stream.append(combiner.combine(rounds, block.buffers()))
  }

  stream + combiner.finish()
}

fn Shot.cut(self, from: Size, to: Size) -> Shot {
  format = @calibration.format
  pieces = @pieces.filter_map(it => {
    (first, end) = (max(from, it.first), min(to, it.first + format.count(it.bytes)))
    if first < end { it.cut(format, first, end) } else { none }
  })

  Shot { calibration: @calibration, rounds: to, pieces }
}

test "after any shot, the same combiner gives the next as a new one would" (
  format: Format,
  count: Count,
  skew: ClockSkew,
  seed: Int,
) {
  var rng = random.new(seed)
  var shot = any_steady_shot(format, count, edit rng)
  shot.calibration.order[0].skew = if rng.chance(0.5) { skew } else { 0 }
  var combiner = Combiner(shot.calibration)
  for _ in 0..3 {
    part = shot.cut(0, rng.below(shot.rounds + 1))
    stream = combiner.combine(part.rounds, part.buffers())
    expected =
      plain.combine(shot.calibration, part.rounds + shot.calibration.latency(), part.buffers())
    expect readings(stream + combiner.finish()) == expected
  }
}

test "the stream matches the plain version in blocks of any size" (
  format: Format,
  count: Count,
  seed: Int,
) {
  var rng = random.new(seed)
  shot = any_shot(format, count, edit rng)
  rounds = shot.rounds + shot.calibration.latency()
  expected = plain.combine(shot.calibration, rounds, shot.buffers())
  expect readings(shot.combine_in_any_blocks(edit rng)) == expected
}

test "a steady shot matches the plain version, from long buffers or a block at a time" (
  format: Format,
  count: Count,
  seed: Int,
) {
  var rng = random.new(seed)
  shot = any_steady_shot(format, count, edit rng)
  rounds = shot.rounds + shot.calibration.latency()
  expected = plain.combine(shot.calibration, rounds, shot.buffers())
  expect readings(shot.combine_in_any_blocks(edit rng)) == expected
  expect readings(shot.combine_live(() => rng.below(40))) == expected
  block = rng.between(1, 150)
  expect readings(shot.combine_live(() => block)) == expected
}

test "the stream matches the plain version at the edge of a vector or a tile" {
  block = each(1, 7, 8, 9, 10, 11, 511, 512, 513, 1025)
  delay = each(0, 1, 8, 9, 511, 512, 513)
  order: List<Turn> = [Turn { converter: 1, delay }, Turn { converter: 0 }]
  calibration = Calibration { format: Format { bits: 12 }, order }
  var rng = random.new(1)
  bytes = [rng.bytes(3300), rng.bytes(3300)]
  buffers = [
    Buffer { converter: 0, first: 0, bytes: bytes[0] },
    Buffer { converter: 1, first: 0, bytes: bytes[1] },
  ]

  var combiner = Combiner(calibration), stream = List<Sample>()
  while combiner.next < 2100 { stream.append(combiner.combine(block, buffers)) }
  expect readings(stream) == plain.combine(calibration, combiner.next, buffers)
}

test "a stall makes holes of the lost samples, and changes no other" (
  format: Format,
  count: Count,
  seed: Int,
) {
  var rng = random.new(seed)
  var shot = any_shot(format, count, edit rng)
  var expected = readings(shot.combine_in_any_blocks(edit rng))
  while not shot.pieces.is_empty() and rng.chance(0.8) {
    lost = shot.pieces.remove(rng.below(shot.pieces.size))
    for number in lost.first..lost.first + format.count(lost.bytes) {
      expected[shot.calibration.position(lost.converter, number)] = Reading {
        mark: :hole,
        level: none,
      }
    }
  }

  expect readings(shot.combine_in_any_blocks(edit rng)) == expected
}

fn Shot.with_skews(take self, skews: [ClockSkew; 8]) -> Shot {
  var shot = self
  for slot in 0..shot.calibration.order.size { shot.calibration.order[slot].skew = skews[slot] }
  shot
}

test "with skews, the stream matches the plain version however it's cut" (
  format: Format,
  count: Count,
  skews: [ClockSkew; 8],
  is_steady: Bool,
  seed: Int,
) {
  var rng = random.new(seed)
  even = if is_steady {
    any_steady_shot(format, count, edit rng)
  } else {
    any_shot(format, count, edit rng)
  }

  shot = even.with_skews(skews)
  rounds = shot.rounds + shot.calibration.latency()
  expected = plain.combine(shot.calibration, rounds, shot.buffers())
  expect readings(shot.combine_in_any_blocks(edit rng)) == expected
  expect readings(shot.combine_live(() => rng.below(40))) == expected
}

test "with skews, a stall makes holes, and changes no sample that's still good" (
  format: Format,
  count: Count,
  skews: [ClockSkew; 8],
  seed: Int,
) {
  var rng = random.new(seed)
  var shot = any_steady_shot(format, count, edit rng).with_skews(skews)
  before = shot.combine_in_any_blocks(edit rng)
  lost = shot.pieces.remove(rng.below(shot.pieces.size))
  after = shot.combine_in_any_blocks(edit rng)
  for number in lost.first..lost.first + format.count(lost.bytes) {
    expect after[shot.calibration.position(lost.converter, number)] == stagger.hole
  }

  first = shot.calibration.position(lost.converter, lost.first)
  last = first + (format.count(lost.bytes) - 1) * count
  expect after.size == before.size
  for at, sample in after {
    if sample.mark() is :good or at < first - 4 or at > last + 4 { expect sample == before[at] }
  }
}

test "the averages match the plain version, and come with the block that completes them" (
  format: Format,
  count: Count,
  skews: [ClockSkew; 8]?,
  seed: Int,
) {
  var rng = random.new(seed)
  shot = any_steady_shot(format, count, edit rng).with_skews(skews else [0; 8])
  (buffers, group_size) = (shot.buffers(), 1 + any_length(edit rng))
  var combiner = Combiner(shot.calibration), averager = Averager(group_size)
  var stream = List<Sample>(), averages = List<Sample>()
  while combiner.next < shot.rounds {
    part = combiner.combine(min(any_length(edit rng), shot.rounds - combiner.next), buffers)
    averages.append(averager.average(part))
    stream.append(part)
    expect averages.size == stream.size / group_size
  }

  rest = combiner.finish()
  expected = plain.combine(shot.calibration, shot.rounds + shot.calibration.latency(), buffers)
  expect readings(stream + rest) == expected
  expect readings(averages + averager.average(rest)) == plain.averages(expected, group_size)
}
