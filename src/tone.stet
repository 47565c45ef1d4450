// Compares the converters' phases on a tone, to find their skews.

import math { tau }
import ./calibration { Calibration }
import ./frequency { find_step }
import ./ramp { confidence }
import ./refusal { Refusal }
import ./sample { Correction, unity }
import ./sine { Fit, Response, wrapped }
import ./skews { Measured, rounded, with_skews }
import ./tone_terms { differ_in_skews, has_clipped, is_first_clipped, total_skew }

// In ticks.
const max_doubt = 0.001

// Fewer samples than this don't give a usable measure of the noise.
const min_samples = 32

// A converter that ends early has to take this share of its samples after all the others began.
const min_overlap = 0.25

// A tone has to gain or lose this many cycles on a tidy frequency. README.md advises two.
const min_cycles = 1.5

// A tone's amplitude is at least this many times its doubt. The best fit to noise has about one.
const min_clarity = 10.0

// After their corrections, the converters have to agree on the tone to this share of its amplitude.
const max_disagreement = 0.02

// In codes. The smallest ramp that's accepted can leave their middles this much further apart.
const max_zero_error = 4.0

// `recordings` has each converter's codes, by its number.
pub fn with_measured_skews(calibration: Calibration, recordings: [List<i16>]) -> Calibration
    fails Refusal {
  require recordings.size == calibration.order.size

  claim if succeeds {
    differ_in_skews(calibration, result) and total_skew(result.order) == 0
  }

  claim if fails error { error is :clipped(_) | :poor_tone | :too_skewed(_) }
  claim if fails :clipped(converter) { is_first_clipped(calibration.format, recordings, converter) }
  claim if recordings.any(codes => has_clipped(calibration.format, codes)) { fails :clipped(_) }

  Calibration { format, order } = calibration
  for converter, codes in recordings {
    if codes.any(code => format.is_clipped(code)) { fail :clipped(converter) }
  }

  skews = measure(calibration, recordings) else fail :poor_tone
  Calibration { format, order: with_skews(order, skews) }
}

// What one converter shows of the tone.
data Sighting {
  // In codes, after its correction.
  amplitude: F64,
  middle: F64,
  // In radians, in the first round that the most delayed converter recorded.
  phase: F64,
  // The most that the phase may be off by, if the step is right.
  doubt: F64,
  noise: F64,
  response: Response,
}

// What the tone shows of a slot's skew, and the most that this may be off by, in ticks.
data Estimate { skew: F64, doubt: F64 }

// Each slot's skew, or none if the recordings aren't of one steady tone, or leave one in doubt.
fn measure(calibration: Calibration, recordings: [List<i16>]) -> List<Measured>? {
  require recordings.size == calibration.order.size

  claim if result is some(skews) {
    skews.size == calibration.order.size and skews.sum(skew => skew.units) == 0
  }

  whole = try estimate(calibration, recordings, List.filled(recordings.size, Size(0)))
  if not whole.all(it => it.doubt <= max_doubt) { return none }

  // If the tone's phase wanders, a short recording and a long one average different parts of it.
  // So the skews are only as sure as recordings of one length show them to be.
  if recordings.any(codes => codes.size != recordings[0].size) {
    if ends_before_another_begins(calibration, recordings) { return none }
    for slot, even in try estimate_at_one_length(calibration, recordings) {
      if not ((whole[slot].skew - even.skew).abs() + even.doubt <= max_doubt) { return none }
    }
  }

  rounded(whole.map(it => it.skew))
}

// Says whether a converter ends early, and before a less delayed one is well under way. The
// tone's phase could then move between their recordings, and leave no trace in either.
fn ends_before_another_begins(calibration: Calibration, recordings: [List<i16>]) -> Bool {
  require recordings.size == calibration.order.size

  calibration.order.any(turn => {
    size = recordings[turn.converter].size
    recordings.any(codes => codes.size > size) and calibration.order.any(other => {
      F64(turn.delay - other.delay) > (1.0 - min_overlap) * F64(size)
    })
  })
}

// Uses as many of each converter's samples as the shortest recording has, taken as nearly as can be
// at the same time.
fn estimate_at_one_length(calibration: Calibration, recordings: [List<i16>]) -> List<Estimate>? {
  require recordings.size == calibration.order.size

  claim if result is some(found) { found.size == recordings.size }

  shortest = try calibration.order.min_by(turn => recordings[turn.converter].size)
  size = recordings[shortest.converter].size
  var parts = List.filled(recordings.size, List<i16>())
  var firsts = List.filled(recordings.size, Size(0))
  for turn in calibration.order {
    codes = recordings[turn.converter]
    first = (turn.delay - shortest.delay).clamp(0, codes.size - size)
    parts[turn.converter] = codes[first..][..size]
    firsts[turn.converter] = first
  }

  estimate(calibration, parts, firsts)
}

// `firsts` has the number of each recording's first sample. The skews average zero.
fn estimate(calibration: Calibration, recordings: [List<i16>], firsts: [Size]) -> List<Estimate>? {
  require recordings.size == firsts.size == calibration.order.size

  claim if result is some(found) { found.size == recordings.size }

  if recordings.any(codes => codes.size < min_samples) { return none }
  step = try find_step(recordings)
  if recordings.size > 1 and recordings.any(codes => is_too_tidy(step, codes.size)) { return none }

  var sightings = List<Sighting>()
  for turn in calibration.order {
    wait = F64(calibration.longest_delay() - turn.delay + firsts[turn.converter])
    sightings.push(try sight(recordings[turn.converter], step, turn.correction, wait))
  }

  if not agree(sightings) { return none }
  tone = try best_tone(sightings, step)
  (times, doubts) = (lateness(sightings, tone), skew_doubts(sightings))
  middle = average(times, time => time)
  List.filled_by(recordings.size, slot => {
    Estimate { skew: times[slot] - middle, doubt: doubts[slot] / tone.abs() }
  })
}

// Near a whole or half number of cycles a round, a converter only sees the tone turn slowly. If it
// turns too little, a fade or a drift looks like another phase, and leaves no residual.
fn is_too_tidy(step: F64, size: Size) -> Bool {
  (wrapped(2.0 * step) / 2.0).abs() * F64(size) < min_cycles * tau
}

// `wait` is how many rounds after the most delayed converter's sample 0 the first code was taken.
fn sight(codes: [i16], step: F64, correction: Correction, wait: F64) -> Sighting? {
  fit = Fit(codes, step)
  noise = fit.noise()
  doubt = fit.doubt(noise) / fit.amplitude()
  if not (doubt * min_clarity <= 1.0) or fit.has_other_tone() { return none }

  response = fit.response()
  Sighting {
    amplitude: fit.amplitude() * F64(correction.gain) / F64(unity),
    middle: (fit.middle() * F64(correction.gain) + F64(correction.offset)) / F64(unity),
    phase: fit.phase() - step * wait,
    doubt,
    noise,
    response: Response { ..response, lever: response.lever - wait },
  }
}

// A second tone with the first one's alias leaves no residual, and nor does one that each converter
// sees as a constant. They only show as different amplitudes or middles.
fn agree(sightings: [Sighting]) -> Bool {
  amplitude = average(sightings, it => it.amplitude)
  middle = average(sightings, it => it.middle)
  limit = max_disagreement * amplitude
  sightings.all(it => {
    (it.amplitude - amplitude).abs() <= limit
      and (it.middle - middle).abs() <= limit + max_zero_error
  })
}

// Of the tones up to half the rate that have this alias, the one whose phases lie closest to the
// even ticks. It's in radians a tick, and negative if the alias runs backward.
fn best_tone(sightings: [Sighting], step: F64) -> F64? {
  count = F64(sightings.size)
  tones = List.filled_by(sightings.size, cycles => wrapped((step + tau * F64(cycles)) / count))
  tones.max_by(tone => {
    (cosine, sine) = resultant(sightings, tone)
    cosine.hypot(sine)
  })
}

// Takes each slot's even tick out of its phase, and adds up what's left as unit vectors.
fn resultant(sightings: [Sighting], tone: F64) -> (F64, F64) {
  leads = leads_of(sightings, tone)
  (leads.sum(lead => lead.cos()), leads.sum(lead => lead.sin()))
}

fn leads_of(sightings: [Sighting], tone: F64) -> List<F64> {
  List.filled_by(sightings.size, slot => sightings[slot].phase - tone * F64(slot))
}

// How many ticks late each slot fires, from an instant that's somewhere among them.
fn lateness(sightings: [Sighting], tone: F64) -> List<F64> {
  (cosine, sine) = resultant(sightings, tone)
  leads_of(sightings, tone).map(lead => wrapped(lead - sine.atan2(cosine)) / tone)
}

// The most that each phase's difference from their average may be off by, in radians.
fn skew_doubts(sightings: [Sighting]) -> List<F64> {
  count = F64(sightings.size)
  stiffness = sightings.sum(it => it.response.stiffness)
  step_doubt = confidence * sightings.sum(it => it.noise * it.response.stiffness).sqrt() / stiffness
  lever = average(sightings, it => it.response.lever)
  squares = sightings.sum(it => it.doubt.powi(2))
  sightings.map(it => {
    // Its own error is partly in the average, and the others' errors are there too.
    others = squares - it.doubt.powi(2)
    own = ((count - 1.0) * it.doubt).powi(2)
    ((own + others).sqrt() / count).hypot((it.response.lever - lever) * step_doubt)
  })
}

inline fn average<T>(items: [T], value: fn(T) -> F64) -> F64 { items.sum(value) / F64(items.size) }
