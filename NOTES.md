# Notes

## Open questions
- **Can the ramp rest at both ends?** On a bare ramp, a converter that fires later reads exactly like one whose zero is higher, so no method can find both. Calibration therefore takes a recording that rests at one level, ramps, and rests at another, and refuses any other.
- **Does the driver number its samples?** Nothing in the bytes says how long a stall lasted. So each buffer comes with the number of its first sample, counted in firings since the trigger, including those that were lost.
- **Can a converter stall during calibration?** We assume not. `calibrate` takes bare bytes, so samples lost before or on the ramp can give that converter a wrong delay for every shot, with no refusal. If it can happen, `calibrate` should take numbered buffers as `combine` does, and refuse a gap.
- **Do live signals use the converters' whole range?** We assume so, and refuse a ramp that's too small to match the gains over all of it. A rig that only uses part of its range would need a way to say so.
- **Are eight noisy 8-bit converters a real rig?** With 0.6 codes of noise they're often refused, since only three or four samples lie on the slope. Accepting them as safely would take several ramps in one calibration.
- **Are a delayed buffer's first samples real?** We take them to be readings from just before the trigger, and mark them as good. If they're stale words from a pipeline, they should be holes.
- **Can a stalled converter keep repeating its last code?** A stall is taken to mean that samples don't arrive. Repeated codes look like a steady signal, and aren't marked.
- **How are the buffers packed?** We take codes of 8 to 16 bits with no padding, low bit first, in two's complement or offset binary, and one format for the whole rig. A driver that cuts its buffers in the middle of a code would need a bit offset for each.
- **Are the delays the same on every shot?** We assume so. A rig whose delays change when it's armed needs a new ramp each time.

## Rules that must always hold
1. I get the same stream as from a plain sample-by-sample version, however I cut the data into blocks.
2. A converter that stalls leaves marked holes, and never shifts another's samples, or its own later ones.
3. Each sample comes out once, in the order that the samples were taken.
4. A missing or clipped sample never passes for a good one, and a correction never wraps around.
5. If the ramp fits two firing orders or two sets of delays, calibration is refused. It never guesses.
6. After calibration, every converter gives the same reading for the same input, to within the noise.
7. A block that's refused changes nothing.

## Other rules
- The stream has the scale and zero of the median converter. It isn't calibrated in volts.
- A firing order is a circle, so a ramp can't say where a round starts. It's reported as ending on the converter whose sample 0 was taken last, and that one has no delay. Any other start would give the same stream.
- A converter is `mismatched` if it needs a gain outside 0.5 to 1.5, or an offset of over 16,000 codes. Larger ones wouldn't fit the vector arithmetic.
- A rest is unsteady if one sample is about 12 times the noise from the others, or its two halves differ by about 3 times the noise.
- Hum or drift that shows in a rest widens the doubt in that converter's timing, even if every converter shares it.
- A slope so flat that its timing is in doubt by about 10^14 ticks or more is refused as `no_ramp`.
- A ramp is `too_small` if the farther end of the range is more than two swings from its midpoint. An error in the rests would be over four times as large there.
- Two converters have `different_ramps` if the ramp's lengths on them differ by more than five times their doubts in timing. On a good 12-bit ramp, that's about 1%.
- A single converter needs a valid ramp too, though it can't be too small, and gets no correction.
- Bytes at the end of a buffer that don't make a whole sample are ignored, and so is the number of an empty buffer.
- A block is refused if a buffer names an unknown converter, or starts before the end of that converter's previous buffer in the block.
