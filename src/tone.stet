// Measures the converters' skews from a tone, and decides when the tone can't be trusted.
//
// track.stet puts the recordings in firing order, and every list from there on goes by slot.
// frequency.stet finds the tone's step, sine.stet fits each track, phases.stet compares the fits,
// and skews.stet rounds the answer.

import math { tau }
import ./calibration { Calibration, max_converters }
import ./frequency { find_step }
import ./phases { Estimate, Sighting, compare_phases }
import ./refusal { Refusal }
import ./sample { unity }
import ./sine { Fit, Response, wrapped }
import ./skews { Measured, rounded, with_skews }
import ./statistics { average }
import ./tone_terms { differ_in_skews, has_clipped, is_first_clipped, total_skew }
import ./track {
  Track, cut_to_shortest, have_one_length, one_ends_before_another_begins, tracks_by_slot,
}

// In ticks.
const max_doubt = 0.001

// Fewer samples than this don't give a usable measure of the noise.
const min_samples = 32

// A tone has to gain or lose this many cycles on a tidy frequency. README.md advises two.
const min_cycles = 1.5

// A tone's amplitude is at least this many times its doubt. The best fit to noise has about one.
const min_clarity = 10.0

// After their corrections, the converters have to agree on the tone to this share of its amplitude.
const max_disagreement = 0.02

// In codes. The smallest ramp that's accepted can leave their middles this much further apart.
const max_zero_error = 4.0

// `recordings` has each converter's codes, by its number.
pub fn with_measured_skews(calibration: Calibration, recordings: [List<i16>]) -> Calibration
    fails Refusal {
  require recordings.size == calibration.order.size

  claim if succeeds {
    differ_in_skews(calibration, result) and total_skew(result.order) == 0
  }

  claim if fails error { error is :clipped(_) | :poor_tone | :too_skewed(_) }
  claim if fails :clipped(converter) { is_first_clipped(calibration.format, recordings, converter) }
  claim if recordings.any(codes => has_clipped(calibration.format, codes)) { fails :clipped(_) }

  Calibration { format, order } = calibration
  for converter, codes in recordings {
    if codes.any(code => format.is_clipped(code)) { fail :clipped(converter) }
  }

  skews = sure_skews(tracks_by_slot(calibration, recordings)) else fail :poor_tone
  Calibration { format, order: with_skews(order, skews) }
}

// Each slot's skew, or none if the tracks aren't of one steady tone, or leave a skew in doubt.
fn sure_skews(tracks: [Track]) -> List<Measured>? {
  require 1 <= tracks.size <= max_converters

  claim if result is some(skews) {
    skews.size == tracks.size and skews.sum(skew => skew.units) == 0
  }

  estimates = try estimate_skews(tracks)
  if not estimates.all(it => it.doubt <= max_doubt) { return none }
  if not have_one_length(tracks) and not survive_cutting(estimates, tracks) { return none }
  rounded(estimates.map(it => it.skew))
}

// If the tone's phase wanders, a short track and a long one average different parts of it. So the
// estimates are only as sure as tracks that are cut to one length show them to be.
fn survive_cutting(estimates: [Estimate], tracks: [Track]) -> Bool {
  require 1 <= estimates.size == tracks.size

  if one_ends_before_another_begins(tracks) { return false }
  checks = estimate_skews(cut_to_shortest(tracks)) else return false
  every slot, check in checks {
    (estimates[slot].skew - check.skew).abs() + check.doubt <= max_doubt
  }
}

// What the tracks show of each slot's skew, however doubtful, or none if they aren't of one steady
// tone that can be timed.
fn estimate_skews(tracks: [Track]) -> List<Estimate>? {
  claim if result is some(estimates) { estimates.size == tracks.size }

  if tracks.any(track => track.codes.size < min_samples) { return none }
  step = try find_step(tracks)
  if tracks.size > 1 and tracks.any(track => is_too_tidy(step, track.codes.size)) { return none }

  var sightings = List<Sighting>()
  for track in tracks { sightings.push(try sight(track, step)) }
  if not agree(sightings) { return none }
  compare_phases(sightings, step)
}

// Near a whole or half number of cycles a round, a converter only sees the tone turn slowly. If it
// turns too little, a fade or a drift looks like another phase, and leaves no residual.
fn is_too_tidy(step: F64, size: Size) -> Bool {
  (wrapped(2.0 * step) / 2.0).abs() * F64(size) < min_cycles * tau
}

// Returns none unless one tone stands clear of the noise, and no other does.
fn sight(track: Track, step: F64) -> Sighting? {
  fit = Fit(track.codes, step)
  noise = fit.noise()
  doubt = fit.doubt(noise) / fit.amplitude()
  if not (doubt * min_clarity <= 1.0) or fit.has_other_tone() { return none }

  (correction, start) = (track.correction, F64(track.start))
  response = fit.response()
  Sighting {
    amplitude: fit.amplitude() * F64(correction.gain) / F64(unity),
    middle: (fit.middle() * F64(correction.gain) + F64(correction.offset)) / F64(unity),
    phase: fit.phase() - step * start,
    doubt,
    noise,
    response: Response { ..response, lever: response.lever - start },
  }
}

// A second tone with the first one's alias leaves no residual, and nor does one that each converter
// sees as a constant. They only show as different amplitudes or middles.
fn agree(sightings: [Sighting]) -> Bool {
  amplitude = average(sightings, it => it.amplitude)
  middle = average(sightings, it => it.middle)
  limit = max_disagreement * amplitude
  sightings.all(it => {
    (it.amplitude - amplitude).abs() <= limit
      and (it.middle - middle).abs() <= limit + max_zero_error
  })
}
