# Notes

## Rules that must always hold
1. I get the same stream and averages as from a plain sample-by-sample version, with or without skews, however I cut the data into blocks.
2. A converter that stalls leaves marked holes in the stream and its averages, with or without skews. It never shifts another's samples, or its own later ones.
3. Each sample comes out once, in the order that the samples were taken. No sample of a finished shot comes out of a `Combiner` again in another.
4. With or without skews, a missing or clipped sample never passes for a good one, no good sample or average depends on one, and a correction never wraps around.
5. If the ramp fits two firing orders or two sets of delays, calibration is refused. It never guesses. That includes doubt from a converter that may have saturated, within README.md's limits if several did.
6. After calibration, every converter gives the same reading for the same input, to within the noise, even one whose recording ended earlier than the others'.
7. A block that's refused changes nothing in the stream or its averages, with or without skews.
8. A recording with a missing sample is never accepted, and the refusal names a sample that really is missing.
9. However I cut a complete recording of a ramp or a tone into buffers, I get the same calibration or the same refusal.
10. A tone that leaves any skew in doubt by over 0.001 tick is refused, also when the doubt comes from a converter that ended earlier than the others.
11. A steady level comes out exactly as it does without skews, and so does its average. An average is never below the lowest level in its group, or above the highest.
12. Asking for averages changes nothing in the full stream.

## Other rules
- The stream has the scale and zero of the median converter. It isn't calibrated in volts.
- A firing order is a circle, so a ramp can't say where a round starts. It's reported as ending on the converter whose sample 0 was taken last, and that one has no delay. Any other start would give the same stream.
- A converter is `mismatched` if it needs a gain outside 0.5 to 1.5, or an offset of over 16,000 codes. Larger ones wouldn't fit the vector arithmetic.
- A rest is unsteady if one sample is about 12 times the noise from the others, or its two halves differ by about 3 times the noise.
- Hum or drift that shows in a rest widens the doubt in that converter's timing, even if every converter shares it.
- A slope so flat that its timing is in doubt by about 10^14 ticks or more is refused as `no_ramp`.
- A ramp is `too_small` if the farther end of the range is more than two swings from its midpoint. An error in the rests would be over four times as large there.
- Two converters have `different_ramps` if the ramp's lengths on them differ by more than five times their doubts in timing. On a good 12-bit ramp, that's about 1%.
- Doubt from saturation is refused as `ambiguous_order`, after any other reason. It names two converters that seem to fire one after the other.
- A single converter needs a valid ramp too, though it can't be too small, and gets no correction.
- In a block or a calibration, bytes at the end of a buffer that don't make a whole sample are ignored, and so is the number of an empty buffer. An empty buffer still has to name a known converter.
- If several buffers are at fault, the first of them is named.
- A delayed buffer's first samples are real readings from just before the trigger, and are marked like any others.
- A skew that's written by hand is used as it is, even if the skews don't average zero or there's only one converter.
- If two converters are equally far out, the refusal names the lower-numbered one.
- A tone outside 0.02 to 0.4 of the rate isn't refused for that alone. It's taken to be at most half the rate.
- A tone needs at least 32 samples from each converter, and on each its amplitude has to be ten times its doubt.
- A recording isn't one steady tone if another tone, a harmonic or hum stands clear of the noise, and is over about 1% of the tone's amplitude plus half a code. Anything smaller counts as noise.
- Nor is it if, after the corrections, a converter's amplitude differs from their average by over 2%, or its middle by over 2% of the amplitude plus 4 codes.
- A single converter's tone has to be steady and clear in those ways, but it can't leave a skew in doubt, so it isn't refused just for being near a tidy frequency.
