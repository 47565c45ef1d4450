// Calibrates four simulated converters, and plots a live signal in which one of them stalls.

import math { tau }
import stagger { Buffer, Calibration, Combiner, Format, Sample, levels_per_code, unity }
import ./simulated_rig { Rig, as_buffers }

const format = Format { bits: 12 }
const converters = 4
const block_rounds = 2
const blocks = 7

fn main() {
  var rig = Rig(format, converters, noise: 1.0, seed: 3)

  Console.print("A ramp that takes 20,000 ticks:")
  _ = stagger.calibrate(format, converters, as_buffers(rig.record_ramp(20_000))) catch refusal {
    Console.print("  refused: {refusal}")
  }

  Console.print("\nA ramp that takes 80 ticks:")
  calibration = stagger.calibrate(format, converters, as_buffers(rig.record_ramp(80)))
  print_calibration(calibration)

  // A growing oscillation, which ends up too large for the converters.
  live = rig.record(blocks * block_rounds, time => (0.4 + time / 45.0) * (tau * time / 24.0).sin())
  var combiner = Combiner(calibration), stream = List<Sample>()
  for block in 0..blocks {
    var buffers = List<Buffer>()
    for converter, recording in live {
      if converter == 2 and block == 3 { continue }  // It stalls.
      bytes = recording.chunk(block, block_rounds * format.bits / 8)
      buffers.push(Buffer { converter, first: block * block_rounds, bytes })
    }

    stream.append(combiner.combine(block_rounds, buffers))
  }

  Console.print("\ntick   code  (each point is the number of the converter that took it)")
  for time, sample in stream[calibration.latency() * converters..] {
    converter = calibration.order[time % converters].converter
    Console.print("{"{time}".pad_start(4)} {plot(sample, converter)}")
  }
}

fn print_calibration(calibration: Calibration) {
  for slot, turn in calibration.order {
    gain = (F64(turn.correction.gain) / F64(unity)).to_fixed(4)
    offset = (F64(turn.correction.offset) / F64(unity)).to_fixed(1)
    Console.print(
      "  slot {slot}: converter {turn.converter}, delay {turn.delay}, gain {gain}, offset {offset}"
    )
  }
}

fn plot(sample: Sample, converter: Int) -> Text {
  level = sample.level() else return "  hole"
  code = level / levels_per_code
  note = if sample.mark() is :clipped { " clipped" } else { "" }
  "{"{code}".pad_start(6)}{" ".repeat(30 + code / 80)}{converter}{note}"
}
