// Judges how far a fit can be trusted, from what it leaves unexplained.

part of sine

// The variance that rounding to whole codes adds.
const rounding = 1.0 / 12.0

// In codes. A harmonic this large may be the converter's own.
const nonlinearity: F64 = Tolerances {}.nonlinearity

// Any other tone has to be smaller than this share of the one that was fitted.
const max_other_tone = 0.01

// Noise alone gives a frequency this many times the median power once in 2^40.
const clear_of_noise = 40.0

// The recording is cut into this many parts, to see whether they agree.
const parts = 8

// Says whether a second tone, a harmonic or hum stands out. A tone that drifts, jumps or stops
// leaves such a one beside its own frequency.
pub fn Fit.has_other_tone(self) -> Bool {
  residuals = @basis.points.map(point => @residual(point))
  powers = power_spectrum(residuals, size_bits_for(residuals.size))
  allowed = max_other_tone * @amplitude() + nonlinearity
  limit = max((allowed * F64(residuals.size) / 2.0).powi(2), clear_of_noise * median(powers))
  powers.any(power => power > limit)
}

// The variance of the independent noise that would disturb the fit as much as its errors may.
pub fn Fit.noise(self) -> F64 {
  // The step, the amplitude, the middle and the phase each take up some of the noise.
  spare = F64(@basis.points.size - 4)
  scatter = @basis.points.sum(point => @residual(point).powi(2)) / spare
  max(max(scatter, rounding), @wander()) + @repeated_rounding()
}

// The most that the fitted sine may be off by, in codes, if its step is right.
pub fn Fit.doubt(self, noise: F64) -> F64 {
  weakest = min(@basis.cosine_power, @basis.sine_power)
  confidence * (noise / weakest).sqrt() + nonlinearity * @harmonic_leak() + @drift_leak()
}

// The noise near the tone's own frequency, which is all that moves the fit. If the parts of the
// recording disagree on the tone, there's more of it than the scatter suggests.
fn Fit.wander(self) -> F64 {
  var power = 0.0
  for run in @basis.points.chunks(@basis.points.size / parts + 1) {
    power += run.sum(point => @residual(point) * point.cosine).powi(2)
    power += run.sum(point => @residual(point) * point.sine).powi(2)
  }

  power / F64(@basis.points.size) * F64(parts) / F64(parts - 1)
}

// If the converter keeps coming back to the same few places on the sine, it rounds the same way
// each time, and that doesn't average out unless noise stirs it.
fn Fit.repeated_rounding(self) -> F64 {
  (points, amplitude) = (@basis.points, @amplitude())

  // Samples that are `period` apart only count as different places once they've slipped by a code.
  var places = F64(points.size), period: Size = 0
  for lag in 1..points.size {
    if F64(lag) >= places { break }
    visited = F64(lag) + F64(points.size) * amplitude * wrapped(@step * F64(lag)).abs()
    if visited < places { (places, period) = (visited, lag) }
  }

  if period == 0 { return 0.0 }
  var squares = 0.0
  for at in period..points.size {
    squares += (points[at].code - points[at - period].code).powi(2)
  }

  stirring = max(squares / F64(points.size - period) / 2.0 - rounding, 0.0)
  rounding * (-tau * tau * stirring).exp() * F64(points.size) / places
}

// How much of a second or third harmonic would pass for the tone, and leave no residual.
fn Fit.harmonic_leak(self) -> F64 {
  second = max(
    @basis.fit(point => 2.0 * point.cosine.powi(2) - 1.0).cosine.abs(),
    @basis.fit(point => 2.0 * point.sine * point.cosine).sine.abs(),
  )

  third = max(
    @basis.fit(point => 4.0 * point.cosine.powi(3) - 3.0 * point.cosine).cosine.abs(),
    @basis.fit(point => 3.0 * point.sine - 4.0 * point.sine.powi(3)).sine.abs(),
  )

  max(second, third)
}

// How many codes of a steady drift have passed for the tone, going by the drift that's left. It can
// spoil every part of the recording alike, so the wander may not show it.
fn Fit.drift_leak(self) -> F64 {
  absorbed = @basis.fit(point => point.time)
  left = @basis.points.sum(point => (point.time - absorbed.at(point)).powi(2))
  drift = @basis.points.sum(point => point.time * @residual(point)) / left
  (drift * absorbed.sine).abs()
}

// The same angle, from -pi to pi.
pub fn wrapped(angle: F64) -> F64 { (angle + pi).floor_mod(tau) - pi }
