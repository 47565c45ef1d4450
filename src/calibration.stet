// What's known about a rig, and where that puts each sample in time.
//
// A tick is the time between two samples of the combined stream. In a round, each converter fires
// once, and its slot says on which of the round's ticks.

import ./packing { Format }
import ./sample { Correction }

pub const max_converters = 8

// To take out skews, a sample is worked out from itself and this many on each side.
pub const reach = 4

pub type Converter = Int where 0 <= it < max_converters
pub type ConverterCount = Int where 1 <= it <= max_converters

// How many ticks after its even one a converter fires, which is negative if it's early.
pub type ClockSkew = Ticks where -0.25 < it < 0.25
pub type Ticks = Decimal(6)

pub data Turn {
  converter: Converter,
  // How many samples its buffer lags by. Its sample number `n` was taken in round `n - delay`.
  delay: Size = 0,
  correction: Correction = Correction {},
  skew: ClockSkew = 0,
}

// The turns are in firing order.
pub data Calibration { format: Format, order: List<Turn> }
  where 1 <= order.size <= max_converters, is_firing_order(order)

// Says whether each converter, numbered from 0, has exactly one turn.
pub fn is_firing_order(order: [Turn]) -> Bool {
  1 <= order.size <= max_converters and every slot in 0..order.size {
    order[slot].converter < order.size
      and every earlier in 0..slot { order[earlier].converter != order[slot].converter }
  }
}

pub proof fn each_converter_has_a_turn(calibration: Calibration, converter: Int) {
  require 0 <= converter < calibration.order.size

  claim any turn in calibration.order { turn.converter == converter }

  pigeonhole_in_range(calibration.order, turn => turn.converter, 0, calibration.order.size)
}

// How many rounds the stream runs behind, as it waits for the most delayed buffer, and then for the
// neighbors that take out any skews.
pub fn Calibration.latency(self) -> Int {
  spec extra = result - @longest_delay()

  claim if every turn in @order { turn.skew == 0 } {
    extra == 0
  } else {
    (extra - 1) * @order.size < 4 <= extra * @order.size
  }

  @longest_delay() + @look_ahead()
}

internal fn Calibration.has_skews(self) -> Bool { @order.any(turn => turn.skew != 0) }

// How many rounds a sample waits for its later neighbors.
internal fn Calibration.look_ahead(self) -> Size {
  if @has_skews() { reach.ceil_div(@order.size) } else { 0 }
}

internal fn Calibration.longest_delay(self) -> Size {
  claim every turn in @order { turn.delay <= result }
  claim result == 0 or any turn in @order { turn.delay == result }

  var longest: Size = 0
  for turn in @order { longest = max(longest, turn.delay) }
  longest
}

// Where one of a converter's samples comes in the combined stream.
pub fn Calibration.position(self, converter: Converter, sample_number: Size) -> Int {
  require converter < @order.size

  claim every slot, turn in @order {
    turn.converter != converter
      or result == (sample_number + @latency() - turn.delay) * @order.size + slot
  }

  claim never panics

  proof each_converter_has_a_turn(self, converter)
  slot = @order.find_where(turn => turn.converter == converter) else never
  (sample_number + @latency() - @order[slot].delay) * @order.size + slot
}
