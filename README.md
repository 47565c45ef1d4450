# stagger
This Stet package is for measuring a fast signal with up to eight converters that take samples in turn. It weaves their packed buffers into one evenly timed stream of integers, and marks each sample that's missing or doubtful. It works out the converters' firing order, buffer delays, zeros and gains from a recorded ramp, and their clock skews from a recorded tone. It can also average the stream down for a slower control loop.

The example and the four steps after it are enough to get started. Before you trust a real rig, read [the limits](#limits) and [what's proved](#whats-proved-and-whats-only-tested).

## An example
Add the package to your program. If you don't have one yet, the first two lines make one.

    stet new trial tool empty
    cd trial
    stet add PATH/TO/THIS/FOLDER lab/stagger

Save this as example.stet in that folder, and run it with `stet run example.stet`. It does the whole job, from ramp to tone to shot.
```stet
import math { tau }
import lab/stagger { Buffer, Combiner, Format }

const format = Format { bits: 12 }

// Stands in for two converters. Number 1 fires first, and they're a tenth of a tick off even.
fn record(converter: Int, rounds: Size, signal: fn(F64) -> F64) -> List<u8> {
  (first_tick, zero) = if converter == 0 { (1.05, 7.0) } else { (-0.05, -7.0) }
  format.pack(List.filled_by(rounds, number => {
    reading = signal(first_tick + 2.0 * F64(number)) + zero
    i16(reading.round().to_int_clamped(-2048, 2047))
  }))
}

fn main() {
  // A ramp gives the order, the delays and the corrections.
  ramps = [0, 1].map(c => record(c, 200, tick => ((tick - 200.0) * 50.0).clamp(-1500.0, 1500.0)))
  ramped = stagger.calibrate(format, converters: 2, buffers: [
    Buffer { converter: 0, first: 0, bytes: ramps[0] },
    Buffer { converter: 1, first: 0, bytes: ramps[1] },
  ])

  // A tone adds the skews.
  tones = [0, 1].map(c => record(c, 1000, tick => 1800.0 * (tau * 0.1037 * tick).sin()))
  calibration = stagger.measure_skews(ramped, [
    Buffer { converter: 0, first: 0, bytes: tones[0] },
    Buffer { converter: 1, first: 0, bytes: tones[1] },
  ])

  for turn in calibration.order { Console.print(F64(turn.skew).to_fixed(4)) }

  // A shot of one block of six rounds, in which converter 0 stalls after five samples.
  (short, full) = (record(0, 5, tick => 100.0 * tick), record(1, 6, tick => 100.0 * tick))
  var combiner = Combiner(calibration)
  stream = combiner.combine(6, [
    Buffer { converter: 0, first: 0, bytes: short },
    Buffer { converter: 1, first: 0, bytes: full },
  ])

  for sample in stream + combiner.finish() {
    match sample.level() {
      some(level) => Console.print("{level / stagger.levels_per_code} {sample.mark()}")
      none => Console.print("hole")
    }
  }
}
```

It prints the two skews, and then the stream. The first four holes are the stream's latency, and the last is the stall. The untimed samples are too near the start or the stall for their skews to be taken out.
```text
-0.0500
0.0500
hole
hole
hole
hole
-5 untimed
105 untimed
195 untimed
305 untimed
400 good
500 good
600 good
705 untimed
795 untimed
905 untimed
995 untimed
hole
```

There's also a demo, which calibrates four simulated converters and plots a signal with a stall in it. Run it from the package's own folder:

    stet build examples/demo.stet -o tmp/demo && tmp/demo

## The everyday steps
A *tick* is the time between two samples of the combined stream, and in a *round* each converter fires once. A *shot* is one run from the trigger, which you pass on in *blocks* of rounds.

Every step takes the converters' data as `Buffer`s. A buffer names its converter, and its `first` is the number of its first sample, counted in firings since the trigger. Take that number from the driver, and not from a count of what arrived. Codes are packed back to back with the low bit first, and each buffer starts with a whole code. They're in two's complement, unless the format says `coding: :offset_binary`.

### 1. Calibrate from a ramp
Record a signal that **rests, ramps up or down, and rests again**. The rests are essential, since on a bare ramp, firing late looks exactly like having a higher zero. A good ramp is straight, and covers about 80% of the range in about 10 rounds, or in 5 for converters of 8 or 9 bits. Each rest needs about 35 rounds plus an eighth of the ramp's length, and longer rests give finer corrections.

Call `calibrate(format, converters, buffers)` with the number of converters in the rig. A converter may have any number of buffers, in order, mixed in any way with the others'. The result is plain data, which you can store or write by hand. It has each converter's delay and correction, in firing order.

If your clocks are off by more than 0.1 tick, or your converters' nonlinearity (INL) is over 0.5 codes, pass their figures as a fourth argument, such as `Tolerances { skew: 0.2, nonlinearity: 3.0 }`.

### 2. Measure the skews from a tone
A converter's *skew* is how many ticks late it fires, and is negative if it's early. A ramp leaves every skew at zero, so record a tone next. A good tone is one steady sine, from 0.02 to 0.4 of the combined rate, that covers about 90% of the range. Choose an untidy frequency, such as 0.1037. With 12 bits and 0.5 codes of noise, 1,000 rounds are enough at any frequency.

Call `measure_skews(calibration, buffers)`, which finds the frequency itself. It returns the calibration with its skews, which average zero, in place of any that it had.

Each skew is in `turn.skew`, a decimal with six places that's zero if you leave it out. You can write one as in `Turn { converter: 0, skew: -0.125 }`. `F64(turn.skew)` and `Ticks.from_float` convert it, and `turn.skew.units` and `Ticks.units(n)` store and restore it exactly, in millionths.

### 3. Combine a shot
Make a `Combiner` from the calibration, and call `combine(rounds, buffers)` for each block. It returns one sample for each converter in each round, whatever arrived, so a converter that stalls comes back in the right place. In a block, a converter may have one buffer, several in order, or none. In a control loop, use `combine_into(buffers, edit out)`, which fills a slice of yours.

| `sample.mark()` | Meaning | `sample.level()` |
|-|-|-|
| `:good` | | The corrected reading at its even tick, in sixteenths of a code |
| `:untimed` | The rig has skews, and they couldn't be taken out of this sample | The corrected reading, at the time that it was really taken |
| `:clipped` | The converter was at an end of its range | The same, though the input may have been further out |
| `:hole` | The sample didn't arrive | none |

The stream runs `calibration.latency()` rounds behind, waiting for the most delayed buffer, so its first rounds have holes. `calibration.position(converter, number)` says where a sample lands. At the end of a shot, call `finish()`, which returns what's still waiting.

A block is refused if a buffer names an unknown converter, or starts before the end of that converter's previous buffer in the block. **After a refused block, send it again corrected, or combine that many rounds with no buffers.** Skipping it leaves the combiner behind, giving holes with no error.

After `finish()`, the next shot comes out as from a new `Combiner`, with its samples numbered from 0 again. So you can keep one in a `var` for the whole day, or make one for each shot. **An `Averager` isn't told when a shot ends, so each shot needs a new one.** An old one would put the last shot's leftover samples in its next average.

### 4. Average the stream, if you need a slower one
Give a new `Averager` all of the shot's stream, once and in order, a part at a time. It only reads the stream, which is still yours to archive. A refused block makes no stream, so don't pass on what an earlier one left in your slice.
```stet
import lab/stagger { Averager, Buffer, Calibration, Combiner, Format, Sample, Turn }

fn steer(average: Sample) {
  if average.mark() is :good and average.level() is some(level) {
    Console.print("{level / stagger.levels_per_code}")
  }
}

fn main() {
  format = Format { bits: 12 }
  packed = [format.pack([10, 30, 50, 70, 90, 110]), format.pack([20, 40, 60, 80, 100, 120])]
  buffers = [
    Buffer { converter: 0, first: 0, bytes: packed[0] },
    Buffer { converter: 1, first: 0, bytes: packed[1] },
  ]

  calibration = Calibration { format, order: [Turn { converter: 0 }, Turn { converter: 1 }] }
  var combiner = Combiner(calibration), averager = Averager(3)
  var stream = [stagger.hole; 4], averages = [stagger.hole; 2]

  // Three blocks of two rounds give 20, then 50, and then 80 and 110.
  for _ in 0..3 {
    combiner.combine_into(buffers, edit stream)
    count = averager.average_into(stream, edit averages)
    for average in averages[..count] { steer(average) }
  }

  // With delays or skews, the end of the shot may complete more groups.
  for average in averager.average(combiner.finish()) { steer(average) }
}
```

Average number k covers the group that starts at position k times the group's size. Its level is the mean of the group's, to the nearest sixteenth of a code, and a tie goes to the even number of sixteenths. **An average has the worst mark in its group.** One hole makes it a hole. Otherwise it's clipped if any sample is, or else untimed if any is, and still has the mean as its level.

`average(stream)` returns a list. `average_into(stream, edit out)` fills the start of a slice of yours, and returns how many averages there are. `averages_due(stream.size)` says that beforehand, and room for `stream.size.ceil_div(group_size)` is always enough.

## If a recording is refused
`calibrate` fails with a `Refusal`, which names the converters or the buffer at fault. The first three rows come before any other reason, in this order.

| Refusal | What to do |
|-|-|
| `converter_count` | Calibrate from one to eight converters. |
| `unknown_converter`, `out_of_order` | Check the buffer with that index. It names a converter that the rig doesn't have, or starts before the end of its converter's previous one. |
| `missing_sample` | Record again. It gives the lowest-numbered converter with a gap, and the first number that it's missing, which is 0 if it delivered nothing. |
| `ambiguous_order` | Use a steeper, straighter or quieter ramp. If that doesn't help, check whether the two fire together, or whether either saturates. |
| `uneven_timing` | Check the clock phases and the tolerances. |
| `too_steep` | Use a slower ramp. |
| `too_small` | Use a larger ramp. It has to cover a quarter of the range if it's centered, or a third if it starts at zero. |
| `no_rest` | Record more before and after the ramp, free of spikes and drift. |
| `clipped` | Use a smaller ramp. |
| `no_ramp`, `mismatched` | Check that converter's wiring and range. |
| `different_ramps` | Check whether one of the two saturates or froze. |

`measure_skews` fails with one of these.

| Refusal, in this order | What to do |
|-|-|
| `unknown_converter`, `out_of_order`, and then `missing_sample` | The same as for a ramp. |
| `clipped` | Use a smaller tone. It names the lowest-numbered converter with a clipped code. |
| `poor_tone` | The recording isn't one steady tone, or leaves a skew in doubt by over 0.001 tick. Use a longer, larger or cleaner tone, or move its frequency a little. If that doesn't help, record the ramp again, since the corrections may be stale. |
| `too_skewed` | Check that converter's clock, and the order and delays. Its skew is a quarter of a tick or more, and the furthest out. |

## Limits
### Limits of the rig and its recordings
- A rig has from one to eight converters, with codes of 8 to 16 bits, and each skew is under 0.25 tick either way.
- No sample of a ramp or a tone may be missing, since a lost one looks like a shorter delay. Each converter's samples have to run from number 0 to its last one. **A loss can only be seen if the driver's numbers show it.**
- Converters may end a ramp at different numbers. Their corrections come from the part of each rest that they all recorded, so a signal that settles or drifts can't set them apart. A converter's whole rest is used in place of that part if the two are within three standard errors.
- Converters may end a tone at different numbers too, but the shortest recording has to be long enough. The skews are checked against those from recordings that are all cut to its length, and any difference adds to the doubt. A converter that ends early has to take a quarter of its samples after all the others began, which only matters with long delays.

### Limits of a ramp
Calibration allows for five standard errors of noise, for hum and drift that show in the rests, and for the skew and nonlinearity in its `Tolerances`. Eight 8-bit converters are at the limit of the method. About 2% of their good ramps are refused with 0.3 codes of noise, 30% with 0.6, and nearly all with 1.

A converter that saturates sees a shorter ramp than the others, and seems early or late by half of what it lost, so keep the ramp well inside every converter's range. The longest ramp is taken for the whole one. Calibration is refused if any one converter could have saturated enough to change the order or the delays, allowing for all of the doubt above. It's also refused if the shortfalls that show would take two converters over about half of the way to swapping.

**These can give a wrong calibration, and no refusal:**
- If the hardware is worse than its `Tolerances` say, a slow ramp can be trusted too far.
- A converter whose zero shifts during the ramp, and is steady in both rests, can get a slow ramp's timing wrong.
- Pickup near a multiple of one converter's rate passes for a difference in zeros.
- The smallest ramp that's accepted can leave the converters about 4 codes apart at the ends of the range.
- If every converter saturates, some at each end, they can look exactly like a rig with another order. If several do, on a ramp that's barely steep enough for its noise, the noise can hide a swap. On simulated rigs, it hid at most about 1 swap in 2,000.
- A loss to saturation that's within the noise, rounding and nonlinearity looks just like a lower gain, and is corrected as one. On a good ramp, that converter's gain can be left this much above the others', and more on a smaller ramp or with a larger `nonlinearity`:

| Bits | 8 | 9 | 10 | 12 | 14 | 16 |
|-|-|-|-|-|-|-|
| With 0.5 codes of noise | 30% | 20% | 5% | 1.2% | 0.3% | 0.08% |
| With 1 code | 40% | 25% | 7% | 1.6% | 0.4% | 0.1% |

### Limits of a tone
The doubt in a skew allows for five standard errors of noise, for a tone that differs between parts of the recording, for drift, for rounding that doesn't average out, and for second and third harmonics of 0.5 codes. It falls in step with the frequency and the amplitude, and with the square root of the length. So 8-bit converters need a tone of about 0.3, or a longer one.

A frequency is *tidy* if the tone's cycles in a round are a whole number, or a number of halves. With eight converters, that's any multiple of 0.0625. Each converter then sees just one or two levels, which hide its timing. Thirds and quarters are often refused too, and so are other simple fractions if there's too little noise to stir the rounding. It's enough for the tone to gain or lose two cycles on such a frequency over the shortest recording. A tone that gains or loses under one and a half on a tidy one is refused, since a slight fade or drift would pass for a skew.

**These can give wrong skews, and no refusal:**
- A tone above half the combined rate looks just like a slower one, with skews of another size and perhaps the other sign. Filter the generator.
- A second tone of under about 2% of the first passes for skew if its frequency is the first's plus or minus a multiple of one converter's rate, or that multiple less the first's. A harmonic of over 0.5 codes can land there, at the simple fractions above. A regular wobble in the tone's phase or size makes such a tone too, if its frequency is twice the tone's distance from a tidy one.
- A tone doesn't reliably show a wrong order, even with eight converters. It can't show a wrong order or delay that moves a converter by whole cycles of the tone. With two or three converters and a fast tone, a skew of over half a tick can also pass for a small one on a slower tone.
- The tone's phase can change unseen between two recordings, if a delay is about as long as the whole recording, or longer.
- A skew can change with frequency, as it does if the converters' bandwidths differ, or with time or temperature. Measure near your signal's frequency, and near the shot.

Nor can a tone show how late the converters all are together.

### Limits of the stream and its averages
- **A converter that's stuck on one code inside its range is marked good, and so are the averages.** A stall only counts as one if samples don't arrive.
- Samples outside a block aren't used or kept, so pass a long buffer again with each block that it reaches.
- A `Combiner` can't be copied, so a program that gives one away and then uses it again doesn't build.
- A group has from 1 to 65,536 ticks, and `GroupSize.of(n)` is none for any other number. Samples that are left over at the end of a shot give no average, and the latency's holes make its first averages holes.
- If any skew isn't zero, a good sample's level is worked out from itself and the four samples on each side, to within a sixteenth of a code of the polynomial through them. That adds the fewest whole rounds that cover four ticks to the latency: one round for four or more converters, two for two or three, and four for one. If every skew is zero, nothing moves, waits or is untimed.
- With skews, a sample that's neither a hole nor clipped is untimed if one of its eight neighbors is a hole, clipped or outside the shot, or if its new level would be beyond ±65,535 codes.
- **Nine samples can't follow a fast signal closely, but its samples are still marked good.** The table gives the effective bits of eight 12-bit converters with 0.5 codes of noise, on a tone of 1,800 codes. With no skew at all, they'd have 10.8.

| The tone, as a share of the combined rate | 0.01 | 0.1 | 0.15 | 0.2 | 0.25 | 0.3 | 0.4 |
|-|-|-|-|-|-|-|-|
| Mixed skews of up to 0.1 tick, left in | 7.5 | 4.2 | 3.6 | 3.2 | 2.8 | 2.6 | 2.2 |
| The same, measured and taken out | 10.8 | 10.8 | 10.8 | 10.1 | 7.8 | 6.0 | 3.4 |
| The worst pattern of ±0.1 tick, taken out | 10.7 | 10.7 | 10.7 | 9.7 | 7.3 | 5.4 | 2.8 |

### Limits on a call
These conditions are checked at run time, and a call that breaks one panics:
- A `Calibration` that you write names each converter once.
- Each number that you pass is within its type's range. For example, a format has 8 to 16 bits, a buffer's `first` isn't negative, and a `Tolerances`' skew is under 0.25.
- `combine_into`'s `out` holds whole rounds, a block has at most 2^48 samples, and a shot at most 2^56 rounds.
- An `Averager`'s group size is from 1 to 65,536, and `average_into`'s `out` has room for the averages that are due.
- `position` is given a calibrated converter, `code_at` an index in the buffer, and `pack` codes that fit the format.

## Speed and memory
With eight 12-bit converters, one core of a 2.7 GHz Xeon makes about this many billion samples a second:

| Rounds in a block | With AVX-512 | With AVX2 | If delays differ by more than 8 |
|-|-|-|-|
| 4,096 | 9.5 | 3.7 | 3.4 |
| 16 | 3.7 | 2.1 | 0.7 |

Short blocks are quickest with one buffer from each converter, in the order of their numbers, that starts where the block does. Stalls, delays that differ by more than 8 samples, and blocks of under 16 bytes a converter take a slower way to the same stream. Blocks of 8 rounds make 0.4 billion samples a second.

With skews, blocks of 4,096 rounds make about 1.0 billion samples a second with AVX-512, and 0.65 with AVX2. Those were timed on a shared machine, where they fell by a third while it was busy.

On a shared machine that combines 6.5 billion samples a second with AVX-512, combining and averaging together make 3.7 in groups of 1,000, and 0.65 in groups of 16. With AVX2, its 2.5 falls to 1.7 and 0.55. Each average costs 15 to 25 ns, so groups of 1 make only 0.06.

A `Combiner` takes about 6 KB, 10 KB more with skews, and more with long delays. Calibration needs 2 bytes for each sample of its longest recording. Measuring skews needs 2 bytes for each sample and up to 100 for each round, and takes 2 ms for 1,000 rounds of eight converters, or 3 s for a million. Unequal lengths take up to twice as long, and no more memory. To time your own machine, by block size or over a day of 600 shots:

    stet build tests/benchmark.stet -o tmp/benchmark && tmp/benchmark
    stet build tests/day.stet -o tmp/day && tmp/day

## What's proved, and what's only tested
The stream and its averages are proved to follow whatever calibration they're given. **That a measured calibration is right for your rig is only tested,** and [the limits](#limits) say when a wrong one can be accepted. It's also proved that nothing in the package can panic, short of running out of memory or breaking one of [the limits on a call](#limits-on-a-call). AGENTS.md says where the claims are.

### Proved
These hold of the stream, for every format, calibration and block:
- However a shot is cut into blocks, the stream is that of the plain sample-by-sample version (tests/plain.stet), as long as each sample is passed with its own block. With skews, the two share the weights for a sample's neighbors, which are only tested.
- A sample that arrives with its block comes out once, at its `position`, after the latency given above, and samples are as many places apart as they were ticks apart. One that's late or lost is a hole, and moves no other.
- A sample with a level comes from a code that arrived, and is marked as clipped exactly when that's the lowest or the highest code. Its level never wraps around, and unless it was moved for a skew, it's the nearest to the exact correction.
- With skews, a sample is only good if it and the four on each side arrived and weren't clipped, and nothing else can change it. A steady level stays exact. Without skews, no sample is untimed.
- A block is refused exactly when a buffer names an unknown converter or is out of order. The error names such a buffer, and nothing changes.
- `finish` leaves a `Combiner` exactly like a new one.

These hold of the averages, for every group size and stream:
- However the stream is cut into parts, each whole group gives one average, in order, with the part that completes it.
- An average has the mark and the level that step 4 gives. It's never below the lowest level in its group or above the highest, so a steady level comes out exactly.
- Averaging can't change the full stream, and `average_into` leaves the rest of your slice alone.

These hold of both `calibrate` and `measure_skews`:
- A recording whose numbers show a missing sample is never accepted.
- A wrong number of converters, a bad buffer and a gap are refused in that order, before any other reason, and the fault that's named is real.
- However a complete recording is cut into buffers and mixed, it gets the same calibration or the same refusal.

`calibrate` measures each converter's *window*, which is the earliest and the latest that the ramp could have passed its midpoint, from just that converter's codes. These hold of what it does next:
- If the converters really take turns, and each window holds the true time, then an accepted order is the true one, and so are the differences between its delays. It only says `uneven_timing` if no such rig fits the windows.
- Such windows are accepted if each is at most 1.5 ticks wide and centered less than a quarter of a tick from the true time, unless measuring found a fault or the check for saturation finds doubt. That check is only tested.
- Each converter keeps the correction that measuring gave it, every skew is zero, and the last converter has no delay.
- A correction's formula takes one ramp's midpoint and swing to another's, as nearly as its gain and offset can, if they fit in 16 bits and the first swings by at least a code. Which ramps it's given is only tested.

`measure_skews` refuses a complete recording as `clipped` exactly when it has a clipped code, and names the lowest-numbered converter with one. It changes nothing but the skews, and those add up to exactly zero.

Calibrating, measuring skews, combining and averaging always end, and `combine_into` and `average_into` never allocate.

### Only tested
These are tested on simulated rigs, and have never been tried on real hardware:
- A good ramp is measured and gives narrow windows, the windows hold the true time despite noise, hum and drift, and a faulty or tiny ramp gets the right refusal.
- Saturation gives the true order and delays or a refusal, within the limits of a ramp, and allowing for it refuses few good ramps. A saturating converter's window may miss the true time, so the proof of the order doesn't cover it.
- Each converter's correction maps its own ramp onto the median one, so that the converters agree after calibration, to within rounding and noise, wherever each recording starts and ends.
- A good tone is accepted, and gives each converter its own skew to within 0.001 tick, wherever the recordings end. One that fades, drifts or wobbles gives such skews or is refused, within the limits of a tone. A poor tone or too large a skew gets the right refusal, and earlier skews play no part.
- A retimed level is within a sixteenth of a code of the polynomial through its nine samples, and the effective bits are those in the table.
- The optimized builds, with and without AVX-512, match the plain version too. The proofs are about the source, and trust the compiler.
- `Format.pack` packs codes as a converter would, and ordinary blocks take the fast way.
