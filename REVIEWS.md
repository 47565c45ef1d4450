# Reviews

## 2027-01-08, at 696fa3d
I found two bugs, both in calibration, and none in the stream or its averages.

Tried, from callers that aren't committed:
- README.md's two examples from another project, and the demo.
- 20,000 random shots against tests/plain.stet, with and without AVX-512. They had any format, long delays, stalls, extreme corrections and skews, and averages, cut into random blocks. All matched.
- 390,000 ramps on rigs with known timing: straight, curved, stepped, ringing, humming, glitching, frozen and saturating. I also tried the shortest rests that README.md allows, in 8 to 16 bits.
- 140,000 tones with known skews: steady, fading, gliding, drifting and mixed, at and near tidy frequencies. I also gave `measure_skews` wrong orders and delays. No steady, pure tone with a right calibration gave a wrong skew.
- A ramp of 10 million rounds (1.2 s), a tone of 1.1 million (5 s), and a block of 2 million buffers (0.09 s).

In the inputs below, unless they say otherwise, converters fire in the order of their numbers, with no delay, skew, mismatch or noise. So with N converters, sample i of converter c is the signal at tick `t = N * i + c`, rounded.

### Bug 1: a converter that saturates slightly gets the wrong firing order, and no refusal
- **Input:** `calibrate` with two 12-bit converters, 700 samples each, and the default tolerances. The signal is -1,600 until tick 400, climbs straight to 1,600 at tick 1,000, and rests there. Converter 0 reads no higher than 1,580.
- **Right answer:** the order 0, 1, or a refusal. Rule 5 says that it never guesses, and README.md gives `different_ramps` for a converter that saturates. A cap of 1,590 is refused as `ambiguous_order`, and 1,570 as `different_ramps`.
- **What it did:** it accepted the order 1, 0 with no delays, for every cap from 1,580 to 1,583. Each pair of samples in a shot is then swapped, and marked good.
- **Others:** 8 bits, 420 samples, -100 to 100 from tick 400 to 440, and a cap of 82 do the same. That ramp takes 20 rounds. On simulated rigs it happened with two to four converters, and mostly on ramps slower than README.md advises. It also happened in 2 of 2,000 tries with four 10-bit converters, 3 codes of noise and the advised 10 rounds.

### Bug 2: a tone that fades or drifts near a tidy frequency gives wrong skews, and no refusal
- **Input:** `measure_skews` with two 16-bit converters, 1,000 samples each, and the true calibration. The signal is `29000 * (1 - 0.002 * t / 2000) * sin(tau * 0.250003 * t)`, so it fades by 0.2%.
- **Right answer:** skews within 0.001 tick of zero, or `poor_tone`. That's rule 13, and README.md says that the doubt allows for a tone that differs between parts of the recording. README.md advises against such frequencies, but doesn't list fading or drift among the things that give wrong skews unrefused.
- **What it did:** it accepted skews of -0.016894 and 0.016894. Without the fade, they're within 0.0001 of zero.
- **Others:** four 16-bit converters, 100 samples each, and `29000 * sin(tau * 0.2495 * t + 0.8) + 150 * t / 400` give ±0.0027. With 0.5 codes of noise, I saw errors of up to 0.0058 with 16 bits and 0.0018 with 12.

### Gaps for the owner to decide
1. **Skipping a refused block loses the rest of the shot.** A refusal changes nothing, so the `Combiner` still waits for that block. A loop that logs the error and goes on to the next buffers got only holes from then on, with no more errors. The caller has to retry, or call `combine(rounds, [])`, and README.md doesn't say so.
2. **One hole makes a whole average a hole** (the open question in NOTES.md). Two converters with skews and no stall lose their first average, even in groups of 65,536.
3. **Saturation that's too slight to be refused gives wrong gains.** Bug 1's 12-bit rig with the advised ramp of 10 rounds is accepted in the right order, but a steady 1,494 codes reads as 1,504 and 1,484 in turn. NOTES.md allows about 1%, though rule 6 says "within the noise". On simulated 8-bit rigs with 1 code of noise, a loss of 19% of the swing passed.
4. **A tone doesn't reliably show a wrong order, with any number of converters.** Eight 12-bit converters with 0.5 codes of noise, whose order is written backward, were accepted at about a quarter of the frequencies from 0.02 to 0.4. At 0.3037, with no true skew, they got skews of up to 0.19. The recording looks like a valid rig's, but README.md only warns of whole cycles, and of two or three converters.
5. **A faint second tone passes for skew,** as README.md says. With eight 12-bit converters, 0.5 codes of noise and a tone of 1,800 codes at 0.1037, 15 codes at 0.2287 gave an error of 0.013 tick, and 2 codes gave 0.0017. A fourth harmonic of just 0.45 codes, on a tone of 0.025, gave 0.0016, though README.md only warns of those over 0.5. A tone of 0.8963, above half the rate, gave 0.19 on true skews of ±0.02.
6. **A zero that shifts, or a loss that the driver's numbers hide, gives the wrong order,** as README.md says. With bug 1's signal and no cap, adding 18 codes to converter 0 from tick 401 on swapped the two. So did dropping one of its samples in the first rest of a 10-round ramp.
