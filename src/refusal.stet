// Why a calibration was refused. The cases hold the numbers of the converters at fault.
pub type Refusal =
  | converter_count
  | no_ramp(Int)
  | no_rest(Int)
  | clipped(Int)
  | too_steep(Int)
  | too_small
  | mismatched(Int)
  | different_ramps(Int, Int)
  | ambiguous_order(Int, Int)
  | uneven_timing(Int, Int)

pub Refusal is Shown {
  fn text(self) -> Text {
    match self {
      :converter_count => "calibration takes from one to eight recordings"
      :no_ramp(c) => "converter {c} didn't record a ramp from one level to another"
      :no_rest(c) => "converter {c} needs a longer or steadier rest before and after the ramp"
      :clipped(c) => "the ramp reaches the end of converter {c}'s range"
      :too_steep(c) => "the ramp is too steep for converter {c} to time it"
      :too_small => "the ramp covers too little of the range to match the gains over all of it"
      :mismatched(c) => "converter {c}'s gain or zero is too far from the others' to correct"
      :different_ramps(a, b) => "converters {a} and {b} disagree on how long the ramp took"
      :ambiguous_order(a, b) => "the ramp fits more than one order of converters {a} and {b}"
      :uneven_timing(a, b) => "converters {a} and {b} don't fire a whole number of ticks apart"
    }
  }
}
