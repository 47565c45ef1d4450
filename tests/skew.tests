// The stream of a rig whose skews were written by hand.

import stagger { Buffer, Calibration, ClockSkew, Combiner, Correction, Format, Sample, Turn, unity }
import ./samples { shown }

// Converter 0 fires early by `skew`, and converter 1 as late.
fn small_rig(
  skew: ClockSkew = 0.125,
  bits: stagger.Bits = 12,
  correction: Correction = Correction {},
) -> Calibration {
  Calibration {
    format: Format { bits },
    order: [
      Turn { converter: 0, correction, skew: -skew },
      Turn { converter: 1, correction, skew },
    ],
  }
}

// The signal rises 80 codes a tick.
fn rising(converter: Int) -> List<i16> {
  List.filled_by(10, number => i16(160 * number + if converter == 0 { -10 } else { 90 }))
}

fn whole_shot(calibration: Calibration, buffers: [Buffer]) -> List<Sample> {
  var combiner = Combiner(calibration)
  stream = combiner.combine(10, buffers)
  stream + combiner.finish()
}

fn shot_of(calibration: Calibration, early: [i16], late: [i16]) -> List<Sample> {
  packed = [calibration.format.pack(early), calibration.format.pack(late)]
  whole_shot(calibration, [
    Buffer { converter: 0, first: 0, bytes: packed[0] },
    Buffer { converter: 1, first: 0, bytes: packed[1] },
  ])
}

const straightened = "_ _ _ _ -10? 90? 150? 250? 320 400 480 560 640 720 800 880 "
  + "960 1040 1120 1200 1270? 1370? 1430? 1530?"

test "the samples move to their even ticks, two rounds later" {
  expect small_rig().latency() == 2 and small_rig().position(1, 3) == 11
  expect shown(shot_of(small_rig(), rising(0), rising(1))) == straightened
}

test "the samples move to their even ticks in blocks of one round, among refused and empty ones" {
  var combiner = Combiner(small_rig()), stream = List<Sample>()
  for first in 0..10 {
    packed = [0, 1].map(converter => small_rig().format.pack([rising(converter)[first]]))
    early = Buffer { converter: 0, first, bytes: packed[0] }
    late = Buffer { converter: 1, first, bytes: packed[1] }
    expect combiner.combine(1, [early, late, late]) fails :out_of_order(2)
    expect combiner.combine(0, [early, late]) == []
    stream.append(combiner.combine(1, [early, late]))
  }

  expect shown(stream + combiner.finish()) == straightened
}

fn spoiled_at_tick_10(middle: Str) -> Text {
  "_ _ _ _ -10? 90? 150? 250? 320 400 470? 570? 630? 730? {middle} "
    + "890? 950? 1050? 1110? 1200 1270? 1370? 1430? 1530?"
}

test "a sample that doesn't arrive leaves its neighbors untimed" {
  format = small_rig().format
  packed = [format.pack(rising(0)[..5]), format.pack(rising(0)[6..]), format.pack(rising(1))]
  stream = whole_shot(small_rig(), [
    Buffer { converter: 0, first: 0, bytes: packed[0] },
    Buffer { converter: 0, first: 6, bytes: packed[1] },
    Buffer { converter: 1, first: 0, bytes: packed[2] },
  ])

  expect shown(stream) == spoiled_at_tick_10("_")
}

test "a clipped sample keeps its level, and leaves its neighbors untimed" {
  var early = rising(0)
  early[5] = 2047
  expect shown(shot_of(small_rig(), early, rising(1))) == spoiled_at_tick_10("2047!")
}

test "with no skews, nothing moves or waits" {
  expect small_rig(0).latency() == 0
  expect shown(shot_of(small_rig(0), rising(0), rising(1)))
    == "-10 90 150 250 310 410 470 570 630 730 790 890 950 1050 1110 1210 1270 1370 1430 1530"
}

test "the largest steady levels are exact, and one that would overshoot is untimed" {
  rig = small_rig(0.125, 16, Correction { gain: unity * 3 / 2, offset: 16_000 * unity })
  step: List<i16> = List.filled_by(10, number => if number < 5 { 32_766 } else { -32_766 })
  ticks = shot_of(rig, step, step)[4..]
  expect shown(ticks[4..6]) == "65149 65149"
  expect shown(ticks[14..16]) == "-33149 -33149"
  expect shown(ticks[9..10]) == "65149?"
}

test "skews add the fewest whole rounds that cover four ticks" {
  (count, extra) = each((1, 4), (2, 2), (3, 2), (4, 1), (5, 1), (6, 1), (7, 1), (8, 1))
  var order = List.filled_by(count, converter => Turn { converter, delay: 3 })
  order[count - 1].skew = -0.0001
  calibration = Calibration { format: Format { bits: 12 }, order }
  expect calibration.latency() == 3 + extra
  expect Combiner(calibration).finish() == List.filled((3 + extra) * count, stagger.hole)
}
