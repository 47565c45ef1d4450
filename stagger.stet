// Weaves up to eight converters that take turns on one signal into a single, evenly timed stream.

pub module

import ./src/calibration
import ./src/combiner
import ./src/packing
import ./src/sample

pub type Offset = sample.Offset

pub type Gain = sample.Gain

pub type Format = packing.Format
pub type Bits = packing.Bits
pub type Coding = packing.Coding

pub type Sample = sample.Sample
pub type Mark = sample.Mark
pub type Correction = sample.Correction
pub const levels_per_code = sample.levels_per_code
pub const unity = sample.unity
pub const hole: Sample = sample.hole

pub type Calibration = calibration.Calibration
pub type Turn = calibration.Turn
pub type Converter = calibration.Converter

pub type Combiner = combiner.Combiner
pub type Buffer = combiner.Buffer
pub type BlockError = combiner.BlockError
