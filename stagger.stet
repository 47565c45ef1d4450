// Weaves up to eight converters that take turns on one signal into a single, evenly timed stream.

pub module

import ./src/packing

pub type Format = packing.Format
pub type Bits = packing.Bits
pub type Coding = packing.Coding
