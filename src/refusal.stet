// Why a calibration was refused.
pub type Refusal =
  | converter_count
  // These hold the index of the buffer at fault.
  | unknown_converter(Int)
  | out_of_order(Int)
  // This holds a converter, and the first sample number that it's missing.
  | missing_sample(Int, Int)
  // The rest hold the numbers of the converters at fault.
  | no_ramp(Int)
  | no_rest(Int)
  | clipped(Int)
  | too_steep(Int)
  | too_small
  | mismatched(Int)
  | different_ramps(Int, Int)
  | ambiguous_order(Int, Int)
  | uneven_timing(Int, Int)
  // Only a tone gets these.
  | poor_tone
  | too_skewed(Int)

pub Refusal is Shown {
  fn text(self) -> Text {
    match self {
      :converter_count => "calibration takes from one to eight converters"
      :unknown_converter(index) => "buffer {index} is from an unknown converter"
      :out_of_order(index) => "buffer {index} starts before the end of its converter's previous one"
      :missing_sample(c, number) => "converter {c} is missing sample number {number}"
      :no_ramp(c) => "converter {c} didn't record a ramp from one level to another"
      :no_rest(c) => "converter {c} needs a longer or steadier rest before and after the ramp"
      :clipped(c) => "the signal reaches the end of converter {c}'s range"
      :too_steep(c) => "the ramp is too steep for converter {c} to time it"
      :too_small => "the ramp covers too little of the range to match the gains over all of it"
      :mismatched(c) => "converter {c}'s gain or zero is too far from the others' to correct"
      :different_ramps(a, b) => "converters {a} and {b} disagree on how long the ramp took"
      :ambiguous_order(a, b) => "the ramp fits more than one order of converters {a} and {b}"
      :uneven_timing(a, b) => "converters {a} and {b} don't fire a whole number of ticks apart"
      :poor_tone => "the recording isn't one steady tone, or leaves a skew in doubt"
      :too_skewed(c) => "converter {c} fires a quarter of a tick or more from its even place"
    }
  }
}
