// Checks the optimized combiner against the plain version, and times it. The other tests run vector
// code a lane at a time, so this is what tries the processor's real shuffles.

import random
import stagger {
  Averager, Buffer, Calibration, Coding, Combiner, Correction, Format, GroupSize, Sample, Ticks,
  Turn,
}
import ./plain
import ./samples { readings }

// With delays this far apart, everything goes through the delay lines.
const long_delay = 40

data Shot { calibration: Calibration, rounds: Size, packed: List<List<u8>> }

fn Shot.new(format: Format, count: Size, rounds: Size, extra_delay: Size = 0) -> Shot {
  var rng = random.new(count)
  var order = List.filled_by(count, converter => {
    correction = Correction {
      gain: i32(rng.between(31_000, 34_000)),
      offset: i32(rng.below(99_999)),
    }

    Turn { converter, delay: rng.below(6), correction }
  })

  order[0].delay += extra_delay
  rng.shuffle(edit order)
  packed = List.filled_by(count, _ => rng.bytes((rounds * format.bits).ceil_div(8)))
  Shot { calibration: Calibration { format, order }, rounds, packed }
}

fn Shot.with_skews(take self) -> Shot {
  var shot = self, rng = random.new(shot.rounds)
  for slot in 0..shot.packed.size {
    shot.calibration.order[slot].skew = Ticks.units(rng.between(-249_999, 249_999))
  }

  shot
}

// Gives each converter a buffer that holds just one block, as a driver would.
fn Shot.buffers(self, first: Size, rounds: Size) -> List<Buffer> {
  require first % 8 == 0

  bits = @calibration.format.bits
  var buffers = List<Buffer>()
  buffers.reserve(@packed.size)
  for converter, bytes in @packed {
    block = bytes[first * bits / 8..((first + rounds) * bits).ceil_div(8)]
    buffers.push(Buffer { converter, first, bytes: block })
  }

  buffers
}

// Feeds the shot in blocks. If they'd start in the middle of a byte, each gets the whole buffers.
fn Shot.run(self, block: Size, consume: fn([Sample])) {
  var combiner = Combiner(@calibration), out = List.filled(block * @packed.size, stagger.hole)
  var buffers = @buffers(0, @rounds)
  for _ in 0..@rounds / block {
    if block % 8 == 0 { buffers = @buffers(combiner.next, block) }
    combiner.combine_into(buffers, edit out)
    consume(out)
  }
}

fn Shot.matches_plain(self, block: Size) -> Bool {
  var stream = List<Sample>()
  @run(block, out => stream.extend(out))
  readings(stream) == plain.combine(@calibration, @rounds / block * block, @buffers(0, @rounds))
}

// Feeds the shot in blocks, and passes each one's averages to `consume`.
fn Shot.run_averaged(self, block: Size, group_size: GroupSize, consume: fn([Sample])) {
  var averager = Averager(group_size)
  var out = List.filled((block * @packed.size).ceil_div(group_size), stagger.hole)
  @run(block, stream => {
    count = averager.average_into(stream, edit out)
    consume(out[..count])
  })
}

fn Shot.averages_match_plain(self, block: Size, group_size: GroupSize) -> Bool {
  var averages = List<Sample>()
  @run_averaged(block, group_size, out => averages.extend(out))
  stream = plain.combine(@calibration, @rounds / block * block, @buffers(0, @rounds))
  readings(averages) == plain.averages(stream, group_size)
}

fn Shot.time_averages(self, group_size: GroupSize) {
  @time("blocks of 4096 averaged in groups of {group_size}", () => {
    var newest = stagger.hole
    @run_averaged(4096, group_size, out => { newest = out.last() else newest })
    if newest.mark() is :hole { panic("the last group was complete") }
  })
}

fn Shot.time_blocks(self, block: Size, note: Str = "") {
  @time("blocks of {block}{note}", () => {
    var newest = stagger.hole
    @run(block, out => { newest = out[out.size - 1] })
    if newest.mark() is :hole { panic("the last block was complete") }
  })
}

// Prints the best rate of several runs.
fn Shot.time<E>(self, label: Str, run: fn() fails E) fails E {
  var best = 1h
  for _ in 0..7 {
    start = Clock.monotonic()
    run()
    best = min(best, Clock.monotonic() - start)
  }

  rate = F64(@rounds * @packed.size) / best.float_seconds() / 1e6
  Console.print("{@packed.size} converters, {label}: {rate.to_fixed(0)} million samples a second")
}

fn main() -> u8 {
  for count in 1..=8 {
    for bits in 8..=16 {
      for coding in Coding.all {
        for extra_delay in [0, long_delay] {
          shot = Shot(Format { bits, coding }, count, 1500, extra_delay)
          blocks = [1, 8, 16, 19, 61, 100, 1500]
          if not [shot, shot.with_skews()].all(it => blocks.all(block => it.matches_plain(block))) {
            Log.line("{count} converters of {bits} bits differ from the plain version")
            return 1
          }
        }
      }
    }
  }

  long = Shot(Format { bits: 16 }, 8, 1 << 15).with_skews()
  for group_size in [1, 2, 7, 32, 100, 4099, 65_536] {
    if not [19, 4096].all(block => long.averages_match_plain(block, group_size)) {
      Log.line("averages in groups of {group_size} differ from the plain version")
      return 1
    }
  }

  Console.print("Every format matches the plain version. With 12-bit codes:")
  for count in 1..8 { Shot(Format { bits: 12 }, count, 1 << 18).time_blocks(4096) }

  delayed = Shot(Format { bits: 12 }, 8, 1 << 18, long_delay)
  for block in [4096, 16] { delayed.time_blocks(block, " with a long delay") }

  full = Shot(Format { bits: 12 }, 8, 1 << 18)
  for block in [4096, 64, 61, 16, 8, 1] { full.time_blocks(block) }
  for group_size in [1, 16, 1000, 65_536] { full.time_averages(group_size) }
  skewed = full.with_skews()
  for block in [4096, 16] { skewed.time_blocks(block, " with skews") }
  full.time("the plain version", () => {
    stream = plain.combine(full.calibration, full.rounds, full.buffers(0, full.rounds))
    if stream[stream.size - 1].mark is :hole { panic("the shot was complete") }
  })

  0
}
