// Takes the converters' skews out of a stream that's already corrected and in order.

import cpu/simd512
import ./calibration { Calibration, reach }
import ./model { change_of, lag_of, retimed, weights_of, weights_repeat }
import ./sample { Sample, good_sample, hole, max_level }
import ./weights { taps, weights_for }

// It works on up to this many samples at a time, whose weights stay in the first-level cache.
const max_tile = 256

// The most samples that are kept for the next block: a round of eight, and their earlier neighbors.
const max_kept = 8 + reach

type TileSize = Int where 1 <= it <= max_tile
type KeptCount = Int where 2 * reach <= it <= max_kept
type TileWeights = [[F32; max_tile]; taps]

pub type Retimer {
  pub readonly calibration: ProofOnly<Calibration>,
  // A tile is whole rounds, so that each place in it always has the same slot's weights.
  tile_size: TileSize,
  weights: TileWeights,
  // The samples that were kept, as they came in, and then room for a tile.
  samples: [Sample; max_kept + max_tile],
  kept: KeptCount,
}
  claim @kept == lag_of(@calibration) + reach and @tile_size % @calibration.order.size == 0
  claim are_weights_of(@calibration, @weights)

spec fn are_weights_of(calibration: Calibration, weights: TileWeights) -> Bool {
  every at in 0..max_tile {
    every tap in 0..taps {
      identical(weights[tap][at], weights_of(calibration, at)[tap])
    }
  }
}

// The latest samples that it was given, some of which haven't come out yet.
pub spec fn Retimer.held(self) -> [Sample] { @samples[..@kept] }

pub fn Retimer.new(calibration: Calibration) -> Retimer {
  require calibration.has_skews()

  claim identical(result.calibration, calibration)
  claim every sample in result.held() { sample == hole }

  count = calibration.order.size
  var weights = [[F32(0.0); max_tile]; taps]
  by_slot = List.filled_by(count, slot => weights_for(calibration, slot))
  for at in 0..max_tile {
    invariant every done in 0..at {
      every tap in 0..taps {
        identical(weights[tap][done], weights_of(calibration, done)[tap])
      }
    }

    for tap in 0..taps { weights[tap][at] = by_slot[at % count][tap] }
  }

  Retimer {
    calibration: proof_only(calibration),
    tile_size: max_tile / count * count,
    weights,
    samples: [hole; max_kept + max_tile],
    kept: calibration.look_ahead() * count + reach,
  }
}

// Replaces whole rounds with as many retimed ones, which are the calibration's look-ahead behind.
pub fn Retimer.retime(edit self, edit stream: [Sample]) {
  spec all = (old self).held() + old stream

  claim every at in 0..stream.size {
    stream[at] == retimed(weights_of(@calibration, at), all[at..at + taps])
  }

  claim @held() == all[stream.size..] and identical(@calibration, old @calibration)
  claim never panics
  claim terminates

  var done: Size = 0
  while done < stream.size {
    invariant done <= stream.size and (done == stream.size or done % @calibration.order.size == 0)

    // The samples before the next tile are kept as they came in, and the rest are still untouched.
    invariant every at in 0..@kept { @samples[at] == all[done + at] }
    invariant every at in done..stream.size { stream[at] == (old stream)[at] }

    size = min(@tile_size, stream.size - done)
    edit tile = stream[done..done + size]
    @samples[@kept..@kept + size].copy_from(tile)
    spec samples = @samples
    prove every at in 0..@kept + size { samples[at] == all[done + at] }
    retime_tile(proof_only(@calibration), @weights, @samples, edit tile)
    prove every at in done..done + size {
      stream[at] == retimed(weights_of(@calibration, at), all[at..at + taps])
    } by {
      weights_repeat(@calibration, done, at - done)
    }

    @samples.copy_items(size, 0, @kept)
    done += size
  }
}

simd fn retime_tile(
  calibration: ProofOnly<Calibration>,
  weights: TileWeights,
  samples: [Sample; max_kept + max_tile],
  edit out: [Sample],
) {
  require out.size <= max_tile
  proved require are_weights_of(calibration, weights)

  claim every at in 0..out.size {
    out[at] == retimed(weights_of(calibration, at), samples[at..at + taps])
  }

  claim never panics

  simd512.enable()
  var levels = [F32(0.0); max_tile + 2 * reach]
  for at in 0..out.size + 2 * reach { levels[at] = F32(samples[at].level_bits()) }

  for at in 0..out.size {
    out[at] = at_even_tick(proof_only(weights_of(calibration, at)), weights, samples, levels, at)
  }
}

inline fn at_even_tick(
  own_weights: ProofOnly<[F32; taps]>,
  weights: TileWeights,
  samples: [Sample; max_kept + max_tile],
  levels: [F32; max_tile + 2 * reach],
  at: Size,
) -> Sample {
  spec nine = samples[at..at + taps]

  require at < max_tile
  proved require every tap in 0..taps {
    identical(weights[tap][at], own_weights[tap])
      and identical(levels[at + tap], F32(samples[at + tap].level_bits()))
  }

  claim result == retimed(own_weights, nine)

  // Adding up differences keeps a steady level exact, however the weights were rounded.
  var change = F32(0.0), marks = Sample(0)
  for tap in 0..taps {
    marks |= samples[at + tap]
    if tap != reach {
      change = weights[tap][at].mul_add(levels[at + tap] - levels[at + reach], change)
    }
  }

  prove marks.is_reading() == every tap in 0..taps { nine[tap].is_reading() }
  prove if marks.is_reading() { identical(change, change_of(own_weights, nine)) }

  own = samples[at + reach]

  // A change that's cut short here is still too large for any level.
  whole = change.round_half_even().to_int_clamped(-4 * max_level, 4 * max_level)
  level = own.level_bits() + i32(whole)
  is_good = marks.is_reading() and -max_level <= level <= max_level
  if is_good { good_sample(level) } else { own.untimed() }
}
