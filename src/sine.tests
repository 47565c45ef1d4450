import random

fn recorded(size: Size, step: F64, phase: F64) -> List<i16> {
  List.filled_by(size, number => {
    i16((500.0 + 30_000.0 * (phase + step * F64(number)).cos()).round().to_int() else never)
  })
}

test "a fit finds the amplitude, middle and phase, even of part of a cycle" {
  (size, step, phase) = (each(100, 101), each(0.04, 1.0, 3.1), each(-3.0, 0.0, 0.7, 2.0))
  fit = Fit(recorded(size, step, phase), step)
  expect (fit.amplitude() - 30_000.0).abs() < 0.3 and (fit.middle() - 500.0).abs() < 0.3
  expect wrapped(fit.phase() - phase).abs() < 1e-5
}

test "a fit's response points to the true step, and says how the phase would move" {
  (step, error) = (each(0.04, 1.0, 3.1), 1e-5)
  codes = recorded(100, step, each(-3.0, 0.0, 0.7, 2.0))
  (right, wrong) = (Fit(codes, step), Fit(codes, step - error))
  response = wrong.response()
  expect (response.pull / response.stiffness / error - 1.0).abs() < 0.05
  expect ((right.phase() - wrong.phase()) / error / response.lever - 1.0).abs() < 0.01
}

// Fits 1,000 samples of a tone of 1,800 codes, to which `extra` is added.
fn fit_with(step: F64, noise: F64, extra: fn(F64) -> F64) -> Fit {
  var rng = random.new(1)
  codes = List.filled_by(1000, number => {
    level = 1800.0 * (0.3 + step * F64(number)).cos() + extra(F64(number)) + noise * rng.normal()
    i16(level.round().to_int() else never)
  })

  Fit(codes, step)
}

test "plain noise is measured as it is, and isn't another tone" {
  noise = each(0.5, 5.0, 500.0)
  fit = fit_with(each(1.0, tau / 5.0), noise, _ => 0.0)
  expect 0.8 < fit.noise() / (noise * noise + rounding) < 1.7
  expect not fit.has_other_tone()
}

test "another tone counts if it's over about a hundredth of the first" {
  step = each(0.02, 1.05, 2.0, 3.1)
  expect fit_with(1.0, 0.5, number => 30.0 * (step * number).sin()).has_other_tone()
  expect not fit_with(1.0, 0.5, number => 15.0 * (step * number).sin()).has_other_tone()
}

test "a faint tone just beside the first is in the doubt" {
  phase = each(0.0, 1.5, 3.0, 4.5)
  fit = fit_with(1.0, 0.5, number => 3.0 * (1.003 * number + phase).sin())
  expect 1800.0 * wrapped(fit.phase() - 0.3).abs() < fit.doubt(fit.noise())
}

test "the part of a drift that passes for the tone is in the doubt" {
  step = tau * each(2.0, 8.0) / 1000.0
  (steady, fit) = (fit_with(step, 0.5, _ => 0.0), fit_with(step, 0.5, number => 0.04 * number))
  expect (fit.drift_leak() - (fit.wave.sine - steady.wave.sine).abs()).abs() < 0.05
  expect steady.drift_leak() < 0.05
}

test "without noise, rounding at five places on the sine doesn't average out" {
  expect fit_with(tau / 5.0, 0.0, _ => 0.0).noise() > 200.0 * rounding
  expect fit_with(1.2345, 0.0, _ => 0.0).noise() < 2.0 * rounding
}

test "at three or four places on the sine, a harmonic would pass for the tone" {
  expect fit_with(tau / each(3.0, 4.0), 0.5, _ => 0.0).harmonic_leak() > 0.99
  expect fit_with(tau / each(5.0, 3.3), 0.5, _ => 0.0).harmonic_leak() < 0.01
}
