import math { tau }

fn recorded(size: Size, step: F64, phase: F64) -> List<i16> {
  List.filled_by(size, number => {
    i16((500.0 + 30_000.0 * (phase + step * F64(number)).cos()).round().to_int() else never)
  })
}

test "a fit finds the amplitude, middle and phase, even of part of a cycle" {
  (size, step, phase) = (each(100, 101), each(0.04, 1.0, 3.1), each(-3.0, 0.0, 0.7, 2.0))
  fit = Fit(recorded(size, step, phase), step)
  expect (fit.amplitude() - 30_000.0).abs() < 0.3 and (fit.middle() - 500.0).abs() < 0.3
  expect (fit.phase() - phase + 1e-5).floor_mod(tau) < 2e-5
}

test "its response points to the true step, and says how the phase would move" {
  (step, error) = (each(0.04, 1.0, 3.1), 1e-5)
  codes = recorded(100, step, each(-3.0, 0.0, 0.7, 2.0))
  (right, wrong) = (Fit(codes, step), Fit(codes, step - error))
  response = wrong.response()
  expect (response.pull / response.stiffness / error - 1.0).abs() < 0.05
  expect ((right.phase() - wrong.phase()) / error / response.lever - 1.0).abs() < 0.01
}
