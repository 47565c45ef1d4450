import random
import ./sample { Correction }

fn recorded(size: Size, step: F64, phase: F64) -> List<i16> {
  List.filled_by(size, number => {
    i16((1800.0 * (phase + step * F64(number)).cos() - 90.0).round().to_int() else never)
  })
}

fn step_of(recordings: [List<i16>]) -> F64? {
  var tracks = List<Track>()
  for converter, codes in recordings {
    tracks.push(Track { converter, correction: Correction {}, start: 0, codes })
  }

  find_step(tracks)
}

test "the step is found from recordings of any lengths and phases" (seed: Int) {
  var rng = random.new(seed)
  step = 0.02 + (pi - 0.04) * rng.float()
  recordings = List.filled_by(rng.between(1, 3), _ => {
    recorded(rng.between(300, 600), step, 2.0 * pi * rng.float())
  })

  expect step_of(recordings) is some(found) and (found - step).abs() < 1e-6
}

test "the step is found within half a cycle of either end of the spectrum" {
  step = each(0.006, 0.01, pi - 0.01, pi - 0.006)
  recordings = List.filled_by(4, converter => recorded(512, step, F64(converter)))
  expect step_of(recordings) is some(found) and (found - step).abs() < 1e-6
}

test "a flat recording has no step" { expect step_of([List.filled(100, i16(each(0, 7)))]) is none }
