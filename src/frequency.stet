// Finds how far the tone turns between one of a converter's samples and its next.
//
// A converter alone is too slow to show the tone's real frequency, but they all see the same alias
// of it, whatever their order, delays and skews.

import math { pi }
import ./sine { Fit }
import ./spectrum { power_spectrum, size_bits_for }
import ./statistics { mean }
import ./track { Track }

// A steady tone takes about five.
const max_refinements = 30

// The step is settled once it moves the longest recording's last sample by fewer radians than this.
const settled = 1e-6

// The step that fits the tracks best, or none if the search doesn't settle on one.
pub fn find_step(tracks: [Track]) -> F64? {
  proved require every track in tracks { not track.codes.is_empty() }

  // A sum of floats depends on its order, and the step shouldn't depend on the firing order.
  by_converter = tracks.sorted_by(track => track.converter)
  longest = try by_converter.map(track => track.codes.size).max()
  var step = try strongest_step(by_converter, longest)
  for _ in 0..max_refinements {
    responses = by_converter.map(track => Fit(track.codes, step).response())
    change = responses.sum(it => it.pull) / responses.sum(it => it.stiffness)
    if (change * F64(longest)).abs() < settled { return step + change }

    // A response only holds for about half a cycle over the recording.
    step += change.clamp(-pi / F64(longest), pi / F64(longest))
  }

  none
}

// The step at the peak of the tracks' spectra, which is near enough to refine.
fn strongest_step(tracks: [Track], longest: Size) -> F64? {
  proved require every track in tracks { 1 <= track.codes.size <= longest }

  bits = size_bits_for(longest)
  var powers = List.filled((1 << bits) / 2 + 1, 0.0)
  for track in tracks {
    middle = mean(track.codes)
    for at, power in power_spectrum(track.codes.map(code => F64(code) - middle), bits) {
      powers[at] += power
    }
  }

  // No sine can be fitted at either end, so a tone that's near one starts from the next frequency.
  last = powers.size - 1
  peak = try powers.find_max_by(power => power)
  pi * F64(max(min(peak, last - 1), 1)) / F64(last)
}
