// Weaves up to eight converters that take turns on one signal into a single, evenly timed stream.

pub module

import ./src/calibration
import ./src/combiner
import ./src/fit
import ./src/packing
import ./src/refusal
import ./src/sample

pub type Nonlinearity = fit.Nonlinearity

pub type Skew = fit.Skew

pub type Offset = sample.Offset

pub type Gain = sample.Gain

pub type Format = packing.Format
pub type Bits = packing.Bits
pub type Coding = packing.Coding

pub type Sample = sample.Sample
pub type Mark = sample.Mark
pub type Correction = sample.Correction
pub const levels_per_code = sample.levels_per_code
pub const unity = sample.unity
pub const hole: Sample = sample.hole

pub type Calibration = calibration.Calibration
pub type Turn = calibration.Turn
pub type Converter = calibration.Converter

pub type Combiner = combiner.Combiner
pub type Buffer = combiner.Buffer
pub type BlockError = combiner.BlockError

pub type Tolerances = fit.Tolerances
pub type Refusal = refusal.Refusal

// Works out a rig's firing order, delays and corrections.
//
// `recordings[c]` has converter c's packed samples, from number 0 and with none missing. The signal
// has to rest at one level, ramp, and then rest at another.
pub fn calibrate(
  format: Format,
  recordings: [List<u8>],
  tolerances: Tolerances = Tolerances {},
) -> Calibration fails Refusal {
  fit.calibrate(format, recordings, tolerances)
}
