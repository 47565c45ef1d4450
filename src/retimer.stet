// Takes the converters' skews out of a stream that's already corrected and in order.

import cpu/simd512
import ./calibration { Calibration, reach }
import ./sample { Sample, good_sample, hole, max_level }
import ./weights { taps, weights_for }

// It works on up to this many samples at a time, whose weights stay in the first-level cache.
const max_tile = 256

// The most samples that are kept for the next block: a round of eight, and their earlier neighbors.
const max_kept = 8 + reach

type TileSize = Int where 1 <= it <= max_tile
type KeptCount = Int where 2 * reach <= it <= max_kept

pub type Retimer {
  // A tile is whole rounds, so that each place in it always has the same slot's weights.
  tile_size: TileSize,
  weights: [[F32; max_tile]; taps],
  // The samples that were kept, as they came in, and then room for a tile.
  samples: [Sample; max_kept + max_tile],
  kept: KeptCount,
}

pub fn Retimer.new(calibration: Calibration) -> Retimer {
  require calibration.has_skews()

  count = calibration.order.size
  var weights = [[F32(0.0); max_tile]; taps]
  for slot in 0..count {
    own = weights_for(calibration, slot)
    for at in slot..max_tile by count {
      for tap in 0..taps { weights[tap][at] = own[tap] }
    }
  }

  Retimer {
    tile_size: max_tile / count * count,
    weights,
    samples: [hole; max_kept + max_tile],
    kept: calibration.look_ahead() * count + reach,
  }
}

// Replaces whole rounds with as many retimed ones, which are the calibration's look-ahead behind.
pub fn Retimer.retime(edit self, edit stream: [Sample]) {
  for start in 0..stream.size by @tile_size {
    edit tile = stream[start..min(start + @tile_size, stream.size)]
    @samples[@kept..][..tile.size].copy_from(tile)
    retime_tile(@weights, @samples, edit tile)
    @samples.copy_items(tile.size, 0, @kept)
  }
}

simd fn retime_tile(
  weights: [[F32; max_tile]; taps],
  samples: [Sample; max_kept + max_tile],
  edit out: [Sample],
) {
  require out.size <= max_tile

  simd512.enable()
  var levels = [F32(0.0); max_tile + 2 * reach]
  for at in 0..out.size + 2 * reach { levels[at] = samples[at].trusted_level() }
  for at in 0..out.size {
    // Adding up differences keeps a steady level exact, however the weights were rounded.
    own = levels[at + reach]
    var change = F32(0.0)
    for tap in 0..taps {
      if tap != reach {
        change = weights[tap][at].mul_add(levels[at + tap] - own, change)
      }
    }

    // It's none if it's too large, or if a missing or clipped sample has made it NaN.
    out[at] = match (own + change.round_half_even()).to_int(-max_level, max_level) {
      some(level) => good_sample(i32(level))
      none => samples[at + reach].untimed()
    }
  }
}
