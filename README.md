# stagger
Weaves up to eight converters that take turns on one signal into a single, evenly timed stream of integers. It finds their firing order, buffer delays, zeros and gains from a recorded ramp, and then unpacks, corrects and interleaves live blocks with SIMD shuffles.

Add it to a program with `stet add PATH/TO/THIS/FOLDER lab/stagger`. The demo calibrates four simulated converters, and plots a signal with a stall in it:

    stet build examples/demo.stet -o tmp/demo && tmp/demo

## An example
```stet
import lab/stagger { Buffer, Combiner, Format }

const format = Format { bits: 12 }

// Stands in for one of two converters, recording a rest, a ramp and another rest.
fn record_ramp(first_tick: Int, zero: Int) -> List<u8> {
  format.pack(List.filled_by(200, number => {
    tick = first_tick + 2 * number
    i16(((tick - 200) * 50).clamp(-1500, 1500) + zero)
  }))
}

fn main() {
  calibration = stagger.calibrate(format, [record_ramp(1, 7), record_ramp(0, -7)])
  var combiner = Combiner(calibration)

  // A block of three rounds, in which converter 0 stalls after two samples.
  short = format.pack([207, 407])
  full = format.pack([93, 293, 2047])
  stream = combiner.combine(3, [
    Buffer { converter: 0, first: 0, bytes: short },
    Buffer { converter: 1, first: 0, bytes: full },
  ])

  // Prints 100, 200, 300 and 400 as good, 2054 as clipped, and then a hole.
  for sample in stream {
    match sample.level() {
      some(level) => Console.print("{level / stagger.levels_per_code} {sample.mark()}")
      none => Console.print("hole")
    }
  }
}
```

A *tick* is the time between two samples of the combined stream, and in a *round* each converter fires once. Codes have 8 to 16 bits, packed back to back with the low bit first. They're in two's complement, unless the format says `coding: :offset_binary`.

## Calibrating
Record a signal that **rests, ramps up or down, and rests again**, with no samples missing. The rests are essential: on a bare ramp, firing late looks exactly like having a higher zero.

A good ramp covers about 80% of the range in about 10 rounds, or in 5 for converters of 8 or 9 bits. Each rest needs about 35 rounds plus an eighth of the ramp's length, and longer rests give finer corrections.

`calibrate` returns plain data, which you can store or write by hand: each converter's delay and correction, in firing order. Or it fails with a `Refusal`, which names the converters at fault.

| Refusal | What to do |
|-|-|
| `ambiguous_order` | Use a steeper or quieter ramp. If that doesn't help, check whether the two fire together. |
| `uneven_timing` | Check the clock phases and the tolerances. |
| `too_steep` | Use a slower ramp. |
| `no_rest` | Record more before and after the ramp, free of spikes and drift. |
| `clipped` | Use a smaller ramp. |
| `no_ramp`, `mismatched` | Check that converter's wiring and range. |
| `converter_count` | Pass from one to eight recordings. |

It allows for five standard errors of noise, a clock skew of 0.1 ticks, and a nonlinearity (INL) of 0.5 codes. If your hardware is worse, pass its figures as a third argument, such as `Tolerances { skew: 0.2, nonlinearity: 3.0 }`, or a slow ramp could be trusted too far. Skew is tolerated but not corrected.

## Combining
`combine(rounds, buffers)` always returns one sample for each converter in each round. A buffer's `first` is the number of its first sample, counted in firings since the trigger, so a converter that stalls comes back in the right place. In a block, a converter may have one buffer, several in order, or none. Samples outside the block aren't used or kept, so pass a long buffer again with each block that it reaches.

| `sample.mark()` | Meaning | `sample.level()` |
|-|-|-|
| `:good` | | The corrected reading, in sixteenths of a code |
| `:clipped` | The converter was at an end of its range | The same, though the input may have been further out |
| `:hole` | The sample didn't arrive | none |

The stream runs `calibration.latency()` rounds behind, waiting for the most delayed buffer, so its first rounds have holes. At the end of a shot, `finish()` returns what's still waiting. `calibration.position(converter, number)` says where a sample lands. In a control loop, use `combine_into(buffers, edit out)`, which fills a slice of yours.

## Speed
With eight 12-bit converters, one core of a 2.7 GHz Xeon makes about this many billion samples a second:

| Rounds in a block | With AVX-512 | With AVX2 | If delays differ by more than 8 |
|-|-|-|-|
| 4,096 | 9.5 | 3.7 | 3.4 |
| 16 | 3.7 | 2.1 | 0.7 |

Short blocks are quickest with one buffer from each converter, in the order of their numbers, that starts where the block does. Stalls, delays that differ by more than 8 samples, and blocks of under 16 bytes a converter take a slower way to the same stream. Blocks of 8 rounds make 0.4 billion samples a second.

A `Combiner` takes about 6 KB, and more with long delays. Calibration needs 2 bytes for each sample of its longest recording. To time your own machine, by block size or over a day of 600 shots:

    stet build tests/benchmark.stet -o tmp/benchmark && tmp/benchmark
    stet build tests/day.stet -o tmp/day && tmp/day

## What's proved, and what's tested
Proved:
- If the converters really take turns, and each one's measured timing is within its margin of error, then an accepted order and its delays are the true ones. Measuring the timings and their margins is only tested, and so is accepting a good ramp.
- The formula that corrects one code gives the nearest level, never reads lower for a higher code, and keeps the mark that it was given. Most samples are corrected by vector code with its own arithmetic (src/weaver.stet), and that this agrees with the formula is only tested. So are unpacking a code and seeing that it's clipped.
- `combine_into` never allocates, and changes nothing if it refuses a block.

Only tested:
- The stream matches a plain sample-by-sample version (tests/plain.stet), for generated formats, delays, stalls and block sizes. The optimized builds, with and without AVX-512, are compared with it too.
- A stall turns the lost samples into holes, and changes no other.
- On simulated rigs, a good ramp gives the true timing and matches the converters to within a code, and a poor ramp gives the true timing or a refusal. It hasn't been tried on real hardware.

Checked at run time, with a panic: a `Calibration` that you write names each converter once, `out` holds whole rounds, and the indexes and sums that aren't proved are in range. The weaver's vector sums aren't checked, and rely on the limits of a `Correction`.
