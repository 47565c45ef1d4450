// Fits a sine to one converter's recording of the tone, by least squares.
//
// Each converter gets its own amplitude, middle and phase, so an error in its correction can't pass
// for a skew. Only the frequency is shared. Here that's a `step`, in radians for each of the
// converter's own samples.

part doubt

import math { pi, tau }
import ./spectrum { power_spectrum, size_bits_for }
import ./statistics { median }
import ./tolerances { Tolerances, confidence }

// Time counts from the recording's center. The sines then have nothing in common with the cosines
// or with a constant, so each can be fitted by itself.
data Point { time: F64, code: F64, cosine: F64, sine: F64 }

// A constant, plus so much of the cosine and of the sine.
data Wave { middle: F64, cosine: F64, sine: F64 }

fn Wave.at(self, point: Point) -> F64 { @middle + @cosine * point.cosine + @sine * point.sine }

// The points, and the sums that every fit to them needs.
type Basis { points: List<Point>, mean_cosine: F64, cosine_power: F64, sine_power: F64 }

fn Basis.new(codes: [i16], step: F64) -> Basis {
  points = List.filled_by(codes.size, number => {
    time = F64(number) - F64(codes.size - 1) / 2.0
    Point { time, code: F64(codes[number]), cosine: (step * time).cos(), sine: (step * time).sin() }
  })

  mean_cosine = points.sum(point => point.cosine) / F64(points.size)
  cosine_power = points.sum(point => (point.cosine - mean_cosine).powi(2))
  sine_power = points.sum(point => point.sine.powi(2))
  Basis { points, mean_cosine, cosine_power, sine_power }
}

// The wave that comes closest to having these values.
inline fn Basis.fit(self, value: fn(Point) -> F64) -> Wave {
  var total = 0.0, along_cosine = 0.0, along_sine = 0.0
  for point in @points {
    here = value(point)
    total += here
    along_cosine += here * (point.cosine - @mean_cosine)
    along_sine += here * point.sine
  }

  cosine = along_cosine / @cosine_power
  middle = total / F64(@points.size) - cosine * @mean_cosine
  Wave { middle, cosine, sine: along_sine / @sine_power }
}

pub type Fit { step: F64, basis: Basis, wave: Wave }

// If the step leaves nothing to fit, as 0 does, its figures are NaN or infinite.
pub fn Fit.new(codes: [i16], step: F64) -> Fit {
  basis = Basis(codes, step)
  wave = basis.fit(point => point.code)
  Fit { step, basis, wave }
}

// These two are in codes.
pub fn Fit.amplitude(self) -> F64 { @wave.cosine.hypot(@wave.sine) }

pub fn Fit.middle(self) -> F64 { @wave.middle }

// Sample `n` is at this angle plus `n` steps, from a crest.
pub fn Fit.phase(self) -> F64 { -@wave.sine.atan2(@wave.cosine) - @step * @center() }

fn Fit.center(self) -> F64 { F64(@basis.points.size - 1) / 2.0 }

fn Fit.residual(self, point: Point) -> F64 { point.code - @wave.at(point) }

// How a fit responds to a small change in its step.
pub data Response {
  // The squared residuals would be least if the step grew by `pull / stiffness`.
  pull: F64,
  stiffness: F64,
  // The phase grows by this many times as much as the step.
  lever: F64,
}

pub fn Fit.response(self) -> Response {
  // A new amplitude and phase would make up for this part of the change.
  absorbed = @basis.fit(point => @change_with_step(point))
  var pull = 0.0, stiffness = 0.0
  for point in @basis.points {
    change = @change_with_step(point) - absorbed.at(point)
    pull += change * @residual(point)
    stiffness += change * change
  }

  turn = (@wave.cosine * absorbed.sine - @wave.sine * absorbed.cosine) / @amplitude().powi(2)
  Response { pull, stiffness, lever: turn - @center() }
}

fn Fit.change_with_step(self, point: Point) -> F64 {
  point.time * (@wave.sine * point.cosine - @wave.cosine * point.sine)
}
