// Measures one converter's recording of the calibration ramp.
//
//               ________ after
//              /
//             * the midpoint
//     _______/
//     before
//
// On the slope, firing late looks just like having a higher zero. On the rests, timing makes no
// difference. So the rests give the zero and the gain, and then the midpoint gives the timing.

import ./calibration { Converter }
import ./packing { Format }
import ./refusal { Refusal }
import ./statistics {
  Line, fresh_variance, mean, median_code, median_step, variance, variance_of_means,
}
import ./tolerances { confidence }

// Fewer samples than this don't give a usable measure of the noise.
const min_rest = 32

// A whole rest has the same level as a part of it if they're within this many standard errors.
const same_level = 3.0

// Noise alone doesn't move a code this many times its scatter. So a smaller swing isn't a ramp, and
// a code that's further than this from its rest is a spike.
const beyond_noise = 12.0

// The two halves of a rest may differ by this many times its scatter.
const max_drift = 3.0

// In codes. The swing is negative if the ramp falls.
pub data Levels { midpoint: F64, swing: F64 }

fn Levels.between(before: F64, after: F64) -> Levels {
  swing = after - before
  Levels { midpoint: before + swing / 2.0, swing }
}

// How many samples each rest has.
pub data Rests { before: RestSize, after: RestSize }
type RestSize = Size where it >= min_rest

pub spec fn Rests.fit_in(self, codes: [i16]) -> Bool { max(@before, @after) <= codes.size }

pub data Ramp {
  rests: Rests,
  // When the midpoint was passed, and the most that this may be off by, in samples.
  time: F64,
  doubt: F64,
  // How many samples the swing takes at the slope's rate.
  length: F64,
}

// `nonlinearity` is how many codes the converter may stray from a straight line.
pub fn measure(format: Format, converter: Converter, codes: [i16], nonlinearity: F64) -> Ramp
    fails Refusal {
  claim if fails error {
    error is :clipped(_) | :no_rest(_) | :no_ramp(_) | :too_steep(_)
  }

  claim if succeeds { result.rests.fit_in(codes) }

  if codes.any(code => format.is_clipped(code)) { fail :clipped(converter) }
  (start, end) = find_slope(converter, codes)

  // The slope goes on for a sixth of this part's length at each end. Its corners get as much again.
  margin = (end - start) / 3 + 2
  before = codes[..max(start - margin, 0)]
  after = codes[min(end + margin, codes.size)..]
  if not is_rest(before) or not is_rest(after) { fail :no_rest(converter) }
  if end - start < 3 { fail :too_steep(converter) }

  Levels { midpoint, swing } = Levels.between(mean(before), mean(after))
  line = Line.fit(codes[start..end])

  // This part should climb three quarters of the swing. A step with a ledge in it doesn't.
  if not (line.slope * F64(end - start) / swing > 0.5) { fail :no_ramp(converter) }

  time = line.crossing(midpoint)
  bow = 2.0 * nonlinearity  // The rests may stray one way, and the slope the other.
  (early, late) = (Noise(before, end - start), Noise(after, end - start))
  error = noise_error(early, late, line, time) + rounding_error(early, late) + bow
  doubt = error / line.slope.abs()
  rests = Rests { before: before.size, after: after.size }
  Ramp { rests, time: F64(start) + time, doubt, length: swing / line.slope }
}

// The levels that a converter's correction comes from. A signal may settle or drift, so converters
// can only be compared on the part of each rest that they all recorded, which is next to the slope.
pub fn shared_levels(codes: [i16], own: Rests, shared: Rests) -> Levels {
  proved require own.fit_in(codes)

  (before, after) = (codes.first_items(own.before), codes.last_items(own.after))
  Levels.between(
    rest_level(before, before.last_items(shared.before)),
    rest_level(after, after.first_items(shared.after)),
  )
}

// The whole rest gives a finer level than its shared part, as long as it's the same level.
fn rest_level(whole: [i16], shared: [i16]) -> F64 {
  require whole.size >= shared.size >= min_rest

  (finer, level) = (mean(whole), mean(shared))
  error = (fresh_variance(shared) / F64(shared.size)).sqrt()
  if (finer - level).abs() <= same_level * error { finer } else { level }
}

// Finds where the middle three quarters of the swing start and end. Counting the samples on each
// side of a level is steadier in noise than looking for the first one to pass it.
simd fn find_slope(converter: Converter, codes: [i16]) -> (Size, Size) fails Refusal {
  claim if succeeds { result.0 <= codes.size and result.1 <= codes.size }

  if codes.size < 2 * min_rest { fail :no_rest(converter) }
  first = median_code(codes.first_items(min_rest))
  swing = median_code(codes.last_items(min_rest)) - first
  if swing.abs() <= beyond_noise * scatter(codes) { fail :no_ramp(converter) }

  start = codes.count(code => (F64(code) - first) / swing < 0.125)
  end = codes.count(code => (F64(code) - first) / swing <= 0.875)
  (start, end)
}

// A spike or a drift would spoil the level that the corrections come from.
simd fn is_rest(codes: [i16]) -> Bool {
  claim if result { codes.size >= min_rest }

  if codes.size < min_rest { return false }
  level = median_code(codes)
  noise = scatter(codes)
  drift = mean(codes[codes.size / 2..]) - mean(codes[..codes.size / 2])
  drift.abs() <= max_drift * noise
    and codes.all(code => (F64(code) - level).abs() <= beyond_noise * noise)
}

// Roughly the noise's standard deviation plus half a code, which spikes and slow drift don't
// inflate.
fn scatter(codes: [i16]) -> F64 {
  require codes.size >= 2

  median_step(codes) + 0.5
}

// The noise on a rest, and how many samples it was measured from.
type Noise {
  variance: F64,
  count: Size,
  // The variance of what's too slow to average out along the slope, such as hum or drift.
  // By chance, it can be a little under 0.
  wander: F64,
}

fn Noise.new(rest: [i16], slope_size: Size) -> Noise {
  require rest.size >= min_rest, slope_size >= 1

  // If the noise were new in every sample, averaging a run would divide its variance by its size.
  total = variance(rest)
  run_size = min(slope_size, rest.size / 4)
  seen = variance_of_means(rest, run_size) - total / F64(run_size)

  // A short rest only shows part of a slow change, which goes on along the slope.
  growth = 1.0 + F64(slope_size) / F64(rest.size)
  Noise { variance: total, count: rest.size, wander: seen * growth * growth }
}

// How many codes noise may have moved the line and the midpoint apart.
fn noise_error(before: Noise, after: Noise, line: Line, time: F64) -> F64 {
  // A few samples can lie close to a line by luck, so the slope is taken to be as noisy as the
  // rests.
  slope_noise = max(line.variance, (before.variance + after.variance) / 2.0)
  midpoint_variance =
    (before.variance / F64(before.count) + after.variance / F64(after.count)) / 4.0
  wander = max((before.wander + after.wander) / 2.0, 0.0)
  confidence * (slope_noise * line.leverage(time) + midpoint_variance + wander).sqrt()
}

// Rounding only averages out if noise stirs it. Without any, the rests may be half a code off one
// way, and the slope half a code the other, however many samples they have.
fn rounding_error(before: Noise, after: Noise) -> F64 {
  max(1.0 - 2.0 * min(before.variance, after.variance), 0.0)
}
