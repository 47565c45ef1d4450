# Reviews
Bugs 1 to 4 and gap 10 have been fixed since these were written. The owner has chosen to leave the other gaps as they are.

## 2027-01-08, at 696fa3d
I found two bugs, both in calibration, and none in the stream or its averages.

Tried, from callers that aren't committed:
- README.md's two examples from another project, and the demo.
- 20,000 random shots against tests/plain.stet, with and without AVX-512. They had any format, long delays, stalls, extreme corrections and skews, and averages, cut into random blocks. All matched.
- 390,000 ramps on rigs with known timing: straight, curved, stepped, ringing, humming, glitching, frozen and saturating. I also tried the shortest rests that README.md allows, in 8 to 16 bits.
- 140,000 tones with known skews: steady, fading, gliding, drifting and mixed, at and near tidy frequencies. I also gave `measure_skews` wrong orders and delays. No steady, pure tone with a right calibration gave a wrong skew.
- A ramp of 10 million rounds (1.2 s), a tone of 1.1 million (5 s), and a block of 2 million buffers (0.09 s).

In the inputs below, unless they say otherwise, converters fire in the order of their numbers, with no delay, skew, mismatch or noise. So with N converters, sample i of converter c is the signal at tick `t = N * i + c`, rounded.

### Bug 1: a converter that saturates slightly gets the wrong firing order, and no refusal
- **Input:** `calibrate` with two 12-bit converters, 700 samples each, and the default tolerances. The signal is -1,600 until tick 400, climbs straight to 1,600 at tick 1,000, and rests there. Converter 0 reads no higher than 1,580.
- **Right answer:** the order 0, 1, or a refusal. Rule 5 says that it never guesses, and README.md gives `different_ramps` for a converter that saturates. A cap of 1,590 is refused as `ambiguous_order`, and 1,570 as `different_ramps`.
- **What it did:** it accepted the order 1, 0 with no delays, for every cap from 1,580 to 1,583. Each pair of samples in a shot is then swapped, and marked good.
- **Others:** 8 bits, 420 samples, -100 to 100 from tick 400 to 440, and a cap of 82 do the same. That ramp takes 20 rounds. On simulated rigs it happened with two to four converters, and mostly on ramps slower than README.md advises. It also happened in 2 of 2,000 tries with four 10-bit converters, 3 codes of noise and the advised 10 rounds.

### Bug 2: a tone that fades or drifts near a tidy frequency gives wrong skews, and no refusal
- **Input:** `measure_skews` with two 16-bit converters, 1,000 samples each, and the true calibration. The signal is `29000 * (1 - 0.002 * t / 2000) * sin(tau * 0.250003 * t)`, so it fades by 0.2%.
- **Right answer:** skews within 0.001 tick of zero, or `poor_tone`. That's rule 13, and README.md says that the doubt allows for a tone that differs between parts of the recording. README.md advises against such frequencies, but doesn't list fading or drift among the things that give wrong skews unrefused.
- **What it did:** it accepted skews of -0.016894 and 0.016894. Without the fade, they're within 0.0001 of zero.
- **Others:** four 16-bit converters, 100 samples each, and `29000 * sin(tau * 0.2495 * t + 0.8) + 150 * t / 400` give ±0.0027. With 0.5 codes of noise, I saw errors of up to 0.0058 with 16 bits and 0.0018 with 12.

### Gaps for the owner to decide
1. **Skipping a refused block loses the rest of the shot.** A refusal changes nothing, so the `Combiner` still waits for that block. A loop that logs the error and goes on to the next buffers got only holes from then on, with no more errors. The caller has to retry, or call `combine(rounds, [])`, and README.md doesn't say so.
2. **One hole makes a whole average a hole** (the open question in NOTES.md). Two converters with skews and no stall lose their first average, even in groups of 65,536.
3. **Saturation that's too slight to be refused gives wrong gains.** Bug 1's 12-bit rig with the advised ramp of 10 rounds is accepted in the right order, but a steady 1,494 codes reads as 1,504 and 1,484 in turn. NOTES.md allows about 1%, though rule 6 says "within the noise". On simulated 8-bit rigs with 1 code of noise, a loss of 19% of the swing passed.
4. **A tone doesn't reliably show a wrong order, with any number of converters.** Eight 12-bit converters with 0.5 codes of noise, whose order is written backward, were accepted at about a quarter of the frequencies from 0.02 to 0.4. At 0.3037, with no true skew, they got skews of up to 0.19. The recording looks like a valid rig's, but README.md only warns of whole cycles, and of two or three converters.
5. **A faint second tone passes for skew,** as README.md says. With eight 12-bit converters, 0.5 codes of noise and a tone of 1,800 codes at 0.1037, 15 codes at 0.2287 gave an error of 0.013 tick, and 2 codes gave 0.0017. A fourth harmonic of just 0.45 codes, on a tone of 0.025, gave 0.0016, though README.md only warns of those over 0.5. A tone of 0.8963, above half the rate, gave 0.19 on true skews of ±0.02.
6. **A zero that shifts, or a loss that the driver's numbers hide, gives the wrong order,** as README.md says. With bug 1's signal and no cap, adding 18 codes to converter 0 from tick 401 on swapped the two. So did dropping one of its samples in the first rest of a 10-round ramp.

## 2027-01-08, at 2b470bd
I looked where the review above didn't, and found two more bugs in calibration. Both need one converter's recording to end well before another's, as it does if it stalls for good. README.md allows that: "Converters may end at different numbers." The code hasn't changed since that review, so bugs 1 and 2 are still open.

Tried, from another project that isn't committed:
- 165,000 ramps, with unequal lengths, settling tails, drift, hum, pickup, clock jitter and a jagged nonlinearity. None gave a wrong order or delay.
- 49,000 tones, with unequal lengths, delays of up to 600, lengths of 32 to 64 or a power of two, jitter, a late start, and a phase that wobbles, glides or settles. None with equal lengths gave a wrong skew. Every tone that gained or lost two cycles on a tidy frequency was accepted, as README.md promises.
- 15 million retimed levels against the polynomial itself, and not the package's weights, at extreme codes, gains and skews, with and without AVX-512. The worst was 0.64 of a sixteenth off, which is within the promise.
- Storing a calibration as JSON, which is exact, and refuses a doubled converter or too large a skew.
- The times for a dead converter, a delay of a million, and blocks of many small buffers. None was out of line.

The inputs follow the same convention as above.

### Bug 3: a converter that ends early on a settling ramp gets the wrong correction, and no refusal
- **Input:** `calibrate` with two 8-bit converters and the default tolerances. Converter 0 has 200 samples, and converter 1 has 5,000. The signal is -100 until tick 200, climbs straight to 106 at tick 210, and then settles as `100 + 6 * exp(-(t - 210) / 600)`.
- **Right answer:** equal corrections, since the converters are identical and saw the same signal, or `no_rest`. Rule 6 says that they agree to within the noise, and there's none. With 200 samples each, or 5,000 each, a steady 100 codes reads as exactly 100.
- **What it did:** it accepted the ramp, and a steady 100 codes then reads as 97.625 and 102.4375 in turn, all marked good.
- **Others:** noise lets larger errors through. Five 12-bit converters with 1.7 codes of noise, a 10-round ramp and a tail of 28 codes were left 23 codes apart, with 107 samples from one and 2,447 from the rest. Slow hum that all the converters share does the same.

### Bug 4: a converter that ends early on a slightly unsteady tone gets the wrong skew, and no refusal
- **Input:** `measure_skews` with two 12-bit converters and the true calibration. Converter 0 has 50 samples, and converter 1 has 10,000. The signal is `1800 * sin(tau * 0.1037 * t + 0.01 * cos(tau * t / 1000))`, which is README.md's tone with a wobble of 0.01 radians in its phase.
- **Right answer:** skews within 0.001 tick of zero, or `poor_tone`. That's rule 13, and README.md says that the doubt allows for a tone that differs between parts of the recording. With 50 samples each, or 10,000 each, they're within 0.00004 of zero.
- **What it did:** it accepted skews of 0.007233 and -0.007233.
- **Others:** unlike bug 2, it needs no tidy frequency. It also happens with the advised 1,000 samples against 100,000, where a wobble of `0.002 * cos(tau * t / 20000)` gives ±0.001437. Of 12,000 simulated rigs with one short recording, and a phase that wobbled, glided or settled, 621 were accepted with an error of over 0.001 tick. The worst was 0.015.

### More gaps for the owner to decide
7. **Pickup near a multiple of one converter's rate passes for a difference in their zeros.** Two 12-bit converters with 200 samples each recorded a 10-round ramp from -1,600 to 1,600, plus `20 * cos(tau * 0.5001 * t)`. It was accepted, and a steady 0 then reads as -19.875 and 19.875 in turn. A ramp can hardly reveal this, but README.md only warns of the like for a tone.
8. **A converter that keeps delivering one code is marked good,** as NOTES.md says. With one of two stuck at 0, a steady 1,000 codes gives good averages of 500, which a control loop would act on. README.md doesn't say so.
9. **A fast signal's retimed samples are marked good, however far off they are,** as README.md says. With two 12-bit converters, true skews of ±0.1 and a tone of 1,800 codes, they were up to 2 codes off at 0.2037, 35 at 0.3037 and 181 at 0.3937.
10. **A `Combiner` still works after `finish()`.** Used for a second shot, it gave the first shot's last samples again, marked good, and then only holes. The compiler warns of it, but the program builds. README.md says that each shot needs a new `Averager`, and doesn't say so of a `Combiner`.
