# Notes

## Open questions
- Is it enough for rule 5 to hold in full when one converter saturates? If they all do, at different ends, no ramp can show it. If several do, allowing for five standard errors would refuse most good ramps on 8 to 10 bits, so only the shortfalls that show are allowed for. README.md gives both limits.
- Should an `Averager` be told when a shot ends? Rule 18 is kept by the `Combiner`. An `Averager` that's used for a second shot, against README.md's advice, puts the first one's leftover samples in its next average, and can't know that it has.

## Rules that must always hold
1. I get the same stream as from a plain sample-by-sample version, however I cut the data into blocks.
2. A converter that stalls leaves marked holes, and never shifts another's samples, or its own later ones.
3. Each sample comes out once, in the order that the samples were taken.
4. A missing or clipped sample never passes for a good one, and a correction never wraps around.
5. If the ramp fits two firing orders or two sets of delays, calibration is refused, also when the doubt comes from a converter that may have saturated. It never guesses.
6. After calibration, every converter gives the same reading for the same input, to within the noise.
7. A block that's refused changes nothing.
8. A recording with a missing sample is never accepted, and the refusal names a sample that really is missing.
9. However I cut a complete recording into buffers, I get the same calibration or the same refusal. That goes for a ramp and for a tone.
10. A good sample never depends on one that's missing or clipped.
11. A steady level comes out exactly as it does without skews.
12. Rules 1, 2, 4 and 7 hold with skews too.
13. A tone that leaves any skew in doubt by over 0.001 tick is refused.
14. Asking for averages changes nothing in the full stream.
15. An average is never below the lowest level in its group, or above the highest, so a steady level comes out exactly.
16. Rules 1, 2, 4, 7 and 10 hold for averages too, since an average is a sample.
17. A converter that ends earlier than the others never gets a wrong correction or skew because of that, unrefused.
18. No sample of a finished shot comes out again in another.

## Other rules
- The stream has the scale and zero of the median converter. It isn't calibrated in volts.
- A firing order is a circle, so a ramp can't say where a round starts. It's reported as ending on the converter whose sample 0 was taken last, and that one has no delay. Any other start would give the same stream.
- A converter is `mismatched` if it needs a gain outside 0.5 to 1.5, or an offset of over 16,000 codes. Larger ones wouldn't fit the vector arithmetic.
- A rest is unsteady if one sample is about 12 times the noise from the others, or its two halves differ by about 3 times the noise.
- Hum or drift that shows in a rest widens the doubt in that converter's timing, even if every converter shares it.
- A slope so flat that its timing is in doubt by about 10^14 ticks or more is refused as `no_ramp`.
- A ramp is `too_small` if the farther end of the range is more than two swings from its midpoint. An error in the rests would be over four times as large there.
- Two converters have `different_ramps` if the ramp's lengths on them differ by more than five times their doubts in timing. On a good 12-bit ramp, that's about 1%.
- Doubt from saturation is refused as `ambiguous_order`, after any other reason. It names two converters that seem to fire one after the other.
- A single converter needs a valid ramp too, though it can't be too small, and gets no correction.
- In a block or a calibration, bytes at the end of a buffer that don't make a whole sample are ignored, and so is the number of an empty buffer. An empty buffer still has to name a known converter.
- If several buffers are at fault, the first of them is named.
- A stall means that samples don't arrive. Repeated codes aren't one, and aren't marked.
- A delayed buffer's first samples are real readings from just before the trigger, and are marked like any others.
- A block is refused if a buffer names an unknown converter, or starts before the end of that converter's previous buffer in the block.
- With skews, a good sample's level is the value at its even tick of the polynomial through nine samples, each at the time that it was really taken.
- A skew that's written by hand is used as it is, even if the skews don't average zero or there's only one converter.
- If two converters are equally far out, the refusal names the lower-numbered one.
- A tone outside 0.02 to 0.4 of the rate isn't refused for that alone. It's taken to be at most half the rate.
- A tone needs at least 32 samples from each converter, and on each its amplitude has to be ten times its doubt.
- A recording isn't one steady tone if another tone, a harmonic or hum stands clear of the noise, and is over about 1% of the tone's amplitude plus half a code. Anything smaller counts as noise.
- Nor is it if, after the corrections, a converter's amplitude differs from their average by over 2%, or its middle by over 2% of the amplitude plus 4 codes.
- A single converter's tone has to be steady and clear in those ways, but it can't leave a skew in doubt, so it isn't refused just for being near a tidy frequency.
- An average is a hole if its group has one. Otherwise it's clipped if any of the group is, or else untimed if any is, and it has the mean of all their levels.
