// Converters that fire in the order of their numbers, with no delay, mismatch or noise.

import math { tau }
import stagger { Calibration, Format, Turn }
import ../examples/simulated_rig { as_buffers }

// Each converter's packed buffer, with its own number of samples. `signal` takes the converter and
// the tick, and is in codes.
pub fn record(format: Format, sizes: [Int], signal: fn(Int, F64) -> F64) -> List<List<u8>> {
  List.filled_by(sizes.size, converter => {
    format.pack(List.filled_by(sizes[converter], number => {
      reading = signal(converter, F64(sizes.size * number + converter))
      i16(reading.round().to_int() else panic("it isn't a number"))
    }))
  })
}

// Rests at `from` until the tick `start`, and climbs straight to rest at `to` from `end` on.
pub fn ramp(tick: F64, start: F64, end: F64, from: F64, to: F64) -> F64 {
  from + (to - from) * ((tick - start) / (end - start)).clamp(0.0, 1.0)
}

pub fn has_true_timing(calibration: Calibration) -> Bool {
  every slot, turn in calibration.order { turn.converter == slot and turn.delay == 0 }
}

// Measures a tone with the converters' true calibration.
pub fn measure_skews(format: Format, recordings: [List<u8>]) -> List<F64> {
  order = List.filled_by(recordings.size, converter => Turn { converter })
  calibration = stagger.measure_skews(Calibration { format, order }, as_buffers(recordings))
  calibration.order.map(turn => F64(turn.skew))
}

// Records a 12-bit tone of 1,800 codes. The sizes and the skews are by converter.
pub fn tone(frequency: F64, sizes: [Int], skews: [F64]) -> List<List<u8>> {
  record(Format { bits: 12 }, sizes, (converter, tick) => {
    1800.0 * (tau * frequency * (tick + skews[converter])).sin()
  })
}
