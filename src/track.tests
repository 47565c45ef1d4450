import ./calibration { Turn }
import ./packing { Format }

// Converter 1 fires first, and converter 0's buffer lags by `delay`.
fn pair(delay: Size) -> Calibration {
  order: List<Turn> = [Turn { converter: 1 }, Turn { converter: 0, delay }]
  Calibration { format: Format { bits: 12 }, order }
}

fn described(tracks: [Track]) -> List<Text> {
  tracks.map(track => "{track.converter} from {track.start}: {track.codes}")
}

test "tracks are in firing order, and the most delayed one starts first" {
  recordings: List<List<i16>> = [[1, 2], [3, 4]]
  expect described(tracks_by_slot(pair(5), recordings)) == ["1 from 5: [3, 4]", "0 from 0: [1, 2]"]
}

test "a long track is cut to the rounds that are nearest to the shortest one's" {
  (delay, kept) = each((0, "0 from 0: [1, 2]"), (1, "0 from 1: [2, 3]"), (9, "0 from 2: [3, 4]"))
  recordings: List<List<i16>> = [[1, 2, 3, 4], [5, 6]]
  tracks = cut_to_shortest(tracks_by_slot(pair(delay), recordings))
  expect described(tracks) == ["1 from {delay}: [5, 6]", kept]
}

test "a converter that ends early has to take a quarter of its samples after the other began" {
  recordings = [List.filled(100, i16(0)), List.filled(101, i16(0))]
  expect not one_ends_before_another_begins(tracks_by_slot(pair(75), recordings))
  expect one_ends_before_another_begins(tracks_by_slot(pair(76), recordings))
}
