// How much error to allow for, in measuring either a ramp or a tone.

// How many standard errors of noise to allow for. Chance exceeds it less than once in a million.
pub const confidence = 5.0

// In ticks. With a quarter each, two converters' lag could round to the wrong tick.
pub type Skew = F64 where 0.0 <= it < 0.25

// In codes, up to the range of the widest converter.
pub type Nonlinearity = F64 where 0.0 <= it <= 65_536.0

// The errors that one ramp can't reveal, which have to come from the hardware's data sheet.
pub data Tolerances {
  // How far a converter may fire from its even place.
  skew: Skew = 0.1,
  // How far a converter's codes may stray from a straight line (its INL).
  nonlinearity: Nonlinearity = 0.5,
}
