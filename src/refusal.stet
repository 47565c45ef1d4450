// Why a calibration was refused. The cases hold the numbers of the converters at fault.
pub type Refusal = ambiguous_order(Int, Int) | uneven_timing(Int, Int)

pub Refusal is Shown {
  fn text(self) -> Text {
    match self {
      :ambiguous_order(a, b) => "the ramp can't settle the order of converters {a} and {b}: it's too slow or too noisy, or they fire together"
      :uneven_timing(a, b) => "converters {a} and {b} don't fire a whole number of ticks apart"
    }
  }
}
