// Compares the converters' phases on a tone, to estimate their skews. Every list here goes by slot.

import math { tau }
import ./sine { Response, wrapped }
import ./statistics { average }
import ./tolerances { confidence }

// What one converter shows of the tone.
pub data Sighting {
  // In codes, after its correction.
  amplitude: F64,
  middle: F64,
  // In radians, in the first round that the most delayed converter recorded.
  phase: F64,
  // The most that the phase may be off by, if the step is right.
  doubt: F64,
  noise: F64,
  response: Response,
}

// What the tone shows of a slot's skew, and the most that this may be off by, in ticks.
pub data Estimate { skew: F64, doubt: F64 }

// The skews average zero. `step` is how far the tone turns in a round, in radians.
pub fn compare_phases(sightings: [Sighting], step: F64) -> List<Estimate>? {
  claim if result is some(estimates) { estimates.size == sightings.size }

  tone = try best_tone(sightings, step)
  (times, doubts) = (lateness(sightings, tone), skew_doubts(sightings))
  middle = average(times, time => time)
  List.filled_by(sightings.size, slot => {
    Estimate { skew: times[slot] - middle, doubt: doubts[slot] / tone.abs() }
  })
}

// Of the tones up to half the rate that have this alias, the one whose phases lie closest to the
// even ticks. It's in radians a tick, and negative if the alias runs backward.
fn best_tone(sightings: [Sighting], step: F64) -> F64? {
  count = F64(sightings.size)
  tones = List.filled_by(sightings.size, cycles => wrapped((step + tau * F64(cycles)) / count))
  tones.max_by(tone => {
    (cosine, sine) = resultant(sightings, tone)
    cosine.hypot(sine)
  })
}

// Takes each slot's even tick out of its phase, and adds up what's left as unit vectors.
fn resultant(sightings: [Sighting], tone: F64) -> (F64, F64) {
  leads = leads_of(sightings, tone)
  (leads.sum(lead => lead.cos()), leads.sum(lead => lead.sin()))
}

fn leads_of(sightings: [Sighting], tone: F64) -> List<F64> {
  List.filled_by(sightings.size, slot => sightings[slot].phase - tone * F64(slot))
}

// How many ticks late each slot fires, from an instant that's somewhere among them.
fn lateness(sightings: [Sighting], tone: F64) -> List<F64> {
  (cosine, sine) = resultant(sightings, tone)
  leads_of(sightings, tone).map(lead => wrapped(lead - sine.atan2(cosine)) / tone)
}

// The most that each phase's difference from their average may be off by, in radians.
fn skew_doubts(sightings: [Sighting]) -> List<F64> {
  count = F64(sightings.size)
  stiffness = sightings.sum(it => it.response.stiffness)
  step_doubt = confidence * sightings.sum(it => it.noise * it.response.stiffness).sqrt() / stiffness
  lever = average(sightings, it => it.response.lever)
  squares = sightings.sum(it => it.doubt.powi(2))
  sightings.map(it => {
    // Its own error is partly in the average, and the others' errors are there too.
    others = squares - it.doubt.powi(2)
    own = ((count - 1.0) * it.doubt).powi(2)
    ((own + others).sqrt() / count).hypot((it.response.lever - lever) * step_doubt)
  })
}
