// Puts the converters' recordings of a tone in firing order, and on one time line.
//
// Recordings go by converter, and tracks go by slot. This is where the one becomes the other.

import ./calibration { Calibration, Converter }
import ./sample { Correction }

// A converter that ends early has to take this share of its samples after all the others began.
const min_overlap = 0.25

// One converter's recording, or a stretch of it.
pub data Track {
  converter: Converter,
  correction: Correction,
  // How many rounds after the most delayed converter's sample 0 the first code was taken.
  start: Size,
  codes: [i16],
}

pub fn tracks_by_slot(calibration: Calibration, by_converter: [List<i16>]) -> List<Track> {
  require by_converter.size == calibration.order.size

  claim result.size == calibration.order.size

  var tracks = List<Track>()
  for turn in calibration.order {
    tracks.push(Track {
      converter: turn.converter,
      correction: turn.correction,
      start: calibration.longest_delay() - turn.delay,
      codes: by_converter[turn.converter],
    })
  }

  tracks
}

pub fn have_one_length(tracks: [Track]) -> Bool {
  tracks.all(track => track.codes.size == tracks[0].codes.size)
}

// Says whether a converter ends early, and before a less delayed one is well under way. The
// tone's phase could then move between their recordings, and leave no trace in either.
pub fn one_ends_before_another_begins(tracks: [Track]) -> Bool {
  tracks.any(track => {
    size = track.codes.size
    tracks.any(other => other.codes.size > size)
      and tracks.any(other => F64(other.start - track.start) > (1.0 - min_overlap) * F64(size))
  })
}

// Keeps as many of each track's codes as the shortest has, taken as nearly as can be at the same
// time.
pub fn cut_to_shortest(tracks: [Track]) -> List<Track> {
  require not tracks.is_empty()

  claim result.size == tracks.size

  shortest = tracks.min_by(track => track.codes.size) else never
  size = shortest.codes.size
  var cut = List<Track>()
  for track in tracks {
    skipped = (shortest.start - track.start).clamp(0, track.codes.size - size)
    cut.push(Track { ..track, start: track.start + skipped, codes: track.codes[skipped..][..size] })
  }

  cut
}
