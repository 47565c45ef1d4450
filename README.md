# stagger
Weaves up to eight converters that take turns on one signal into a single, evenly timed stream of integers. It finds their firing order, buffer delays, zeros and gains from a recorded ramp, and then unpacks, corrects and interleaves live blocks with SIMD shuffles.

Add it to a program with `stet add PATH/TO/THIS/FOLDER lab/stagger`. The demo calibrates four simulated converters, and plots a signal with a stall in it:

    stet build examples/demo.stet -o tmp/demo && tmp/demo

## An example
```stet
import lab/stagger { Buffer, Combiner, Format }

const format = Format { bits: 12 }

// Stands in for one of two converters, recording a rest, a ramp and another rest.
fn record_ramp(first_tick: Int, zero: Int) -> List<u8> {
  format.pack(List.filled_by(200, number => {
    tick = first_tick + 2 * number
    i16(((tick - 200) * 50).clamp(-1500, 1500) + zero)
  }))
}

fn main() {
  ramps = [record_ramp(1, 7), record_ramp(0, -7)]
  calibration = stagger.calibrate(format, converters: 2, buffers: [
    Buffer { converter: 0, first: 0, bytes: ramps[0] },
    Buffer { converter: 1, first: 0, bytes: ramps[1] },
  ])

  var combiner = Combiner(calibration)

  // A block of three rounds, in which converter 0 stalls after two samples.
  short = format.pack([207, 407])
  full = format.pack([93, 293, 2047])
  stream = combiner.combine(3, [
    Buffer { converter: 0, first: 0, bytes: short },
    Buffer { converter: 1, first: 0, bytes: full },
  ])

  // Prints 100, 200, 300 and 400 as good, 2054 as clipped, and then a hole.
  for sample in stream {
    match sample.level() {
      some(level) => Console.print("{level / stagger.levels_per_code} {sample.mark()}")
      none => Console.print("hole")
    }
  }
}
```

A *tick* is the time between two samples of the combined stream, and in a *round* each converter fires once. Codes have 8 to 16 bits, packed back to back with the low bit first, and each buffer starts with a whole code. They're in two's complement, unless the format says `coding: :offset_binary`.

## Calibrating
Record a signal that **rests, ramps up or down, and rests again**. The rests are essential: on a bare ramp, firing late looks exactly like having a higher zero.

`calibrate(format, converters, buffers)` takes the number of converters in the rig, and the same numbered buffers as a live block. A converter may have any number of buffers, in order, mixed in any way with the others'.

**No sample may be missing**, since a lost one looks like a shorter delay. Each converter's samples have to run from number 0 to its last one, or calibration is refused. Converters may end at different numbers. **A loss can only be seen if the driver's numbers show it**, so take each buffer's `first` from the driver, and not from a count of what arrived.

A good ramp is straight, and covers about 80% of the range in about 10 rounds, or in 5 for converters of 8 or 9 bits. Each rest needs about 35 rounds plus an eighth of the ramp's length, and longer rests give finer corrections. Eight 8-bit converters are at the limit of the method: about 2% of good ramps are refused with 0.3 codes of noise, 30% with 0.6, and nearly all with 1.

`calibrate` returns plain data, which you can store or write by hand: each converter's delay and correction, in firing order. Or it fails with a `Refusal`, which names the converters or the buffer at fault. The first three rows come before any other reason, in this order.

| Refusal | What to do |
|-|-|
| `converter_count` | Calibrate from one to eight converters. |
| `unknown_converter`, `out_of_order` | Check the buffer with that index. It names a converter that the rig doesn't have, or starts before the end of its converter's previous one. |
| `missing_sample` | Record again. It gives the lowest-numbered converter with a gap, and the first number that it's missing, which is 0 if it delivered nothing. |
| `ambiguous_order` | Use a steeper, straighter or quieter ramp. If that doesn't help, check whether the two fire together. |
| `uneven_timing` | Check the clock phases and the tolerances. |
| `too_steep` | Use a slower ramp. |
| `too_small` | Use a larger ramp. It has to cover a quarter of the range if it's centered, or a third if it starts at zero. |
| `no_rest` | Record more before and after the ramp, free of spikes and drift. |
| `clipped` | Use a smaller ramp. |
| `no_ramp`, `mismatched` | Check that converter's wiring and range. |
| `different_ramps` | Check whether one of the two saturates or froze. |

It allows for five standard errors of noise, for hum and drift that show in the rests, and for a clock skew of 0.1 ticks and a nonlinearity (INL) of 0.5 codes. If your hardware is worse, pass its figures as a fourth argument, such as `Tolerances { skew: 0.2, nonlinearity: 3.0 }`, or a slow ramp could be trusted too far. A converter whose zero shifts during the ramp, and is steady in both rests, can also get a slow ramp's timing wrong. Skew is tolerated but not corrected.

## Combining
`combine(rounds, buffers)` always returns one sample for each converter in each round. A buffer's `first` is the number of its first sample, counted in firings since the trigger, so a converter that stalls comes back in the right place. In a block, a converter may have one buffer, several in order, or none. Samples outside the block aren't used or kept, so pass a long buffer again with each block that it reaches.

| `sample.mark()` | Meaning | `sample.level()` |
|-|-|-|
| `:good` | | The corrected reading, in sixteenths of a code |
| `:clipped` | The converter was at an end of its range | The same, though the input may have been further out |
| `:hole` | The sample didn't arrive | none |

The stream runs `calibration.latency()` rounds behind, waiting for the most delayed buffer, so its first rounds have holes. At the end of a shot, `finish()` returns what's still waiting. `calibration.position(converter, number)` says where a sample lands. In a control loop, use `combine_into(buffers, edit out)`, which fills a slice of yours.

## Speed
With eight 12-bit converters, one core of a 2.7 GHz Xeon makes about this many billion samples a second:

| Rounds in a block | With AVX-512 | With AVX2 | If delays differ by more than 8 |
|-|-|-|-|
| 4,096 | 9.5 | 3.7 | 3.4 |
| 16 | 3.7 | 2.1 | 0.7 |

Short blocks are quickest with one buffer from each converter, in the order of their numbers, that starts where the block does. Stalls, delays that differ by more than 8 samples, and blocks of under 16 bytes a converter take a slower way to the same stream. Blocks of 8 rounds make 0.4 billion samples a second.

A `Combiner` takes about 6 KB, and more with long delays. Calibration needs 2 bytes for each sample of its longest recording. To time your own machine, by block size or over a day of 600 shots:

    stet build tests/benchmark.stet -o tmp/benchmark && tmp/benchmark
    stet build tests/day.stet -o tmp/day && tmp/day

## What's proved, and what's tested
Proved of the stream, for every format, calibration and block, in the code that runs:
- However a shot is cut into blocks, the stream is that of the plain sample-by-sample version (tests/plain.stet), as long as each block is given its share of the samples.
- A sample that arrives comes out once, at its `position`, and two samples are as many places apart as they were ticks apart. One that doesn't arrive is a hole, and moves no other.
- A sample with a level comes from a code that arrived. It's marked as clipped exactly when that's the lowest or the highest code. Its level is the nearest to the exact correction, so it never wraps around, and a converter's higher code never reads lower.
- A block is refused exactly when a buffer names an unknown converter or is out of order. The error names a buffer with that fault, and nothing changes.
- `combine`, `combine_into` and `finish` always end, and `combine_into` never allocates.

Proved of the buffers that `calibrate` is given:
- A recording whose numbers show a missing sample is never accepted.
- A wrong number of converters, a bad buffer and a gap are refused in that order, before any other reason, and those refusals are never given falsely. The buffer that's named has that fault. The sample that's named is the first one missing, on the lowest-numbered converter with a gap.
- Each converter is measured from just the codes that it delivered, each at its own number. However a complete recording is cut into buffers and mixed, it gets the same calibration or the same refusal.

Proved of the rest of `calibrate`, which measures a window for each converter, in which the ramp must have passed its midpoint:
- If the converters really take turns, and each window holds the truth, then an accepted order and the differences of its delays are the true ones. So if two timings fit the windows, it refuses. The last converter in the order has no delay.
- It only says `uneven_timing` if no rig that takes turns fits the windows.
- If measuring succeeds, and each window holds the truth, is at most 1.5 ticks wide and is centered within less than a quarter of a tick of it, then it accepts.
- Putting the converters in order leaves each with the correction that measuring gave it.
- The formula for a correction maps one midpoint and swing onto another, to the correction's last bit, if they're in the range of 16-bit codes and the swing is at least one.
- It always ends.

**Nothing in the package can panic**, short of running out of memory or a call that breaks one of these conditions, which are checked at run time:
- A `Calibration` that you write names each converter once, and each number is within its type's range.
- `out` holds whole rounds, a block has at most 2^48 samples, and a shot at most 2^56 rounds.
- `position` is given a calibrated converter, `code_at` an index in the buffer, and `pack` codes that fit the format.

Only tested:
- Measuring a ramp: that a good one is measured and gives narrow windows, that the windows hold the truth despite noise, hum and drift, and that a faulty or tiny one gets the right refusal.
- That each converter's ramp is mapped onto the median one, so that the converters agree after calibration, to within rounding and noise. The smallest ramp that's accepted can leave them about 4 codes apart at the ends of the range. These and the measuring are tried on simulated rigs, and never on real hardware.
- That the optimized builds, with and without AVX-512, match the plain version too. The proofs are about the source, and trust the compiler.
- `Format.pack`, and that ordinary blocks take the fast way.

To review the proofs, start with src/model.stet, which says what the stream has to be, and src/rules.stet, which states the rules of a whole shot and of cutting a ramp. The other claims about `calibrate` are in stagger.stet, and src/recording.stet says what a missing sample is. src/proofs/ has the lemmas, and the terms that only helpers' claims use.
