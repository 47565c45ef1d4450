// Measures one converter's recording of the calibration ramp.
//
//               ________ after
//              /
//             * the midpoint
//     _______/
//     before
//
// On the slope, firing late looks just like having a higher zero. On the rests, timing makes no
// difference. So the rests give the zero and the gain, and then the midpoint gives the timing.

import ./calibration { Converter }
import ./packing { Format }
import ./refusal { Refusal }
import ./statistics { Line, mean, median_code, median_step, variance, variance_of_means }

// Fewer samples than this don't give a usable measure of the noise.
const min_rest = 32

// How many standard errors of noise to allow for. Chance exceeds it less than once in a million.
pub const confidence = 5.0

pub data Ramp {
  // In codes. The swing is negative if the ramp falls.
  midpoint: F64,
  swing: F64,
  // When the midpoint was passed, and the most that this may be off by, in samples.
  time: F64,
  doubt: F64,
  // How many samples the swing takes at the slope's rate.
  length: F64,
}

// Says whether two converters may have seen the same ramp. One that saturates or freezes on the way
// sees a shorter one, whose swing and midpoint would give it the wrong gain and timing.
pub fn Ramp.is_as_long_as(self, other: Ramp) -> Bool {
  // An error that moves a line's crossing can change the length about five times as much.
  (@length - other.length).abs() <= 5.0 * (@doubt + other.doubt)
}

// `nonlinearity` is how many codes the converter may stray from a straight line.
pub fn measure(format: Format, converter: Converter, codes: [i16], nonlinearity: F64) -> Ramp
    fails Refusal {
  claim if fails error {
    error is :clipped(_) | :no_rest(_) | :no_ramp(_) | :too_steep(_)
  }

  if codes.any(code => format.is_clipped(code)) { fail :clipped(converter) }
  (start, end) = find_slope(converter, codes)

  // The slope goes on for a sixth of this part's length at each end. Its corners get as much again.
  margin = (end - start) / 3 + 2
  before = codes[..max(start - margin, 0)]
  after = codes[min(end + margin, codes.size)..]
  if not is_rest(before) or not is_rest(after) { fail :no_rest(converter) }
  if end - start < 3 { fail :too_steep(converter) }

  swing = mean(after) - mean(before)
  midpoint = mean(before) + swing / 2.0
  line = Line.fit(codes[start..end])

  // This part should climb three quarters of the swing. A step with a ledge in it doesn't.
  if not (line.slope * F64(end - start) / swing > 0.5) { fail :no_ramp(converter) }

  time = line.crossing(midpoint)
  bow = 2.0 * nonlinearity  // The rests may stray one way, and the slope the other.
  (early, late) = (Noise(before, end - start), Noise(after, end - start))
  error = noise_error(early, late, line, time) + rounding_error(early, late) + bow
  doubt = error / line.slope.abs()
  Ramp { midpoint, swing, time: F64(start) + time, doubt, length: swing / line.slope }
}

// Finds where the middle three quarters of the swing start and end. Counting the samples on each
// side of a level is steadier in noise than looking for the first one to pass it.
simd fn find_slope(converter: Converter, codes: [i16]) -> (Size, Size) fails Refusal {
  claim if succeeds { result.0 <= codes.size and result.1 <= codes.size }

  if codes.size < 2 * min_rest { fail :no_rest(converter) }
  first = median_code(codes.first_items(min_rest))
  swing = median_code(codes.last_items(min_rest)) - first
  if swing.abs() <= 12.0 * scatter(codes) { fail :no_ramp(converter) }

  start = codes.count(code => (F64(code) - first) / swing < 0.125)
  end = codes.count(code => (F64(code) - first) / swing <= 0.875)
  (start, end)
}

// A spike or a drift would spoil the level that the corrections come from.
simd fn is_rest(codes: [i16]) -> Bool {
  claim if result { codes.size >= min_rest }

  if codes.size < min_rest { return false }
  level = median_code(codes)
  noise = scatter(codes)
  drift = mean(codes[codes.size / 2..]) - mean(codes[..codes.size / 2])
  drift.abs() <= 3.0 * noise and codes.all(code => (F64(code) - level).abs() <= 12.0 * noise)
}

// Roughly the noise's standard deviation plus half a code, which spikes and slow drift don't
// inflate.
fn scatter(codes: [i16]) -> F64 {
  require codes.size >= 2

  median_step(codes) + 0.5
}

// The noise on a rest, and how many samples it was measured from.
type Noise {
  variance: F64,
  count: Size,
  // The variance of what's too slow to average out along the slope, such as hum or drift.
  // By chance, it can be a little under 0.
  wander: F64,
}

fn Noise.new(rest: [i16], slope_size: Size) -> Noise {
  require rest.size >= min_rest, slope_size >= 1

  // If the noise were new in every sample, averaging a run would divide its variance by its size.
  total = variance(rest)
  run_size = min(slope_size, rest.size / 4)
  seen = variance_of_means(rest, run_size) - total / F64(run_size)

  // A short rest only shows part of a slow change, which goes on along the slope.
  growth = 1.0 + F64(slope_size) / F64(rest.size)
  Noise { variance: total, count: rest.size, wander: seen * growth * growth }
}

// How many codes noise may have moved the line and the midpoint apart.
fn noise_error(before: Noise, after: Noise, line: Line, time: F64) -> F64 {
  // A few samples can lie close to a line by luck, so the slope is taken to be as noisy as the
  // rests.
  slope_noise = max(line.variance, (before.variance + after.variance) / 2.0)
  midpoint_variance =
    (before.variance / F64(before.count) + after.variance / F64(after.count)) / 4.0
  wander = max((before.wander + after.wander) / 2.0, 0.0)
  confidence * (slope_noise * line.leverage(time) + midpoint_variance + wander).sqrt()
}

// Rounding only averages out if noise stirs it. Without any, the rests may be half a code off one
// way, and the slope half a code the other, however many samples they have.
fn rounding_error(before: Noise, after: Noise) -> F64 {
  max(1.0 - 2.0 * min(before.variance, after.variance), 0.0)
}
