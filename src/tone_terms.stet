// The terms that the claims about measuring skews are stated in. None of this is compiled.

import ./calibration { Calibration, Turn }
import ./packing { Format }

// Says whether two calibrations differ in nothing but their skews.
pub spec fn differ_in_skews(a: Calibration, b: Calibration) -> Bool {
  a.format == b.format
    and a.order.size == b.order.size
    and every slot, turn in a.order { Turn { ..turn, skew: b.order[slot].skew } == b.order[slot] }
}

pub spec fn total_skew(order: [Turn]) -> Int { order.sum(turn => turn.skew.units) }

pub spec fn has_clipped(format: Format, codes: [i16]) -> Bool {
  half = 1 << (format.bits - 1)
  any code in codes { not (-half < code < half - 1) }
}

pub spec fn is_first_clipped(format: Format, recordings: [List<i16>], converter: Int) -> Bool {
  0 <= converter < recordings.size
    and has_clipped(format, recordings[converter])
    and every lower in 0..converter { not has_clipped(format, recordings[lower]) }
}
