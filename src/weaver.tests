import random { Rng }
import ./calibration { Turn }
import ./packing { Coding }
import ./sample { hole, unity }

fn any_calibration(format: Format, count: SlotCount, edit rng: Rng) -> Calibration {
  var order = List.filled_by(count, converter => {
    gain = [unity / 2, rng.between(unity / 2, unity * 3 / 2), unity * 3 / 2][rng.below(3)]
    offset = [-16_000 * unity, rng.between(-unity, unity), 16_000 * unity][rng.below(3)]
    correction = Correction { gain: i32(gain), offset: i32(offset) }
    Turn { converter, delay: rng.between(0, max_wait), correction }
  })

  rng.shuffle(edit order)
  Calibration { format, order }
}

// Weaves random buffers of these lengths, and checks each sample against a queue for each slot.
fn expect_plain_result(calibration: Calibration, lengths: [Int], edit rng: Rng) {
  Calibration { format, order } = calibration
  var weaver = Weaver.of(calibration) else panic("the delays are short")
  var queues = List.filled_by(order.size, slot => {
    wait = calibration.longest_delay() - order[slot].delay
    List.filled_by(wait, round => weaver.waiting_code(slot, round))
  })

  for rounds in lengths {
    // Each slot's first sample is this far into what was packed.
    skipped = order.map(_ => if rng.chance(0.7) { 0 } else { rng.below(8) })
    var first_bits: [BitInByte; max_converters] = [0; max_converters]
    for slot, samples in skipped { first_bits[slot] = samples * format.bits % 8 }
    weaver.skip_bits(first_bits)

    var packed = List.filled(order.size, List<u8>())
    for slot, turn in order {
      codes = List.filled_by(skipped[slot] + rounds + 1, _ => any_code(format, edit rng))
      queues[slot].extend(codes[skipped[slot]..][..rounds])
      size = (weaver.locations.skipped_bits + rounds * format.bits).ceil_div(8)
      packed[turn.converter] = format.pack(codes)[skipped[slot] * format.bits / 8..][..size]
    }

    var buffers = List<Buffer>(), out = List.filled(rounds * order.size, hole)
    for converter, bytes in packed { buffers.push(Buffer { converter, first: 5, bytes }) }
    expect weaver.weave(buffers, 5, edit out) == rounds
    for position, sample in out {
      code = queues[position % order.size].remove(0)
      expect sample == order[position % order.size].correction.apply(code, format.is_clipped(code))
    }

    for slot, queue in queues {
      for round, code in queue { expect weaver.waiting_code(slot, round) == code }
    }
  }
}

// Favors the codes at and next to the ends of the range, and those on each side of 0.
fn any_code(format: Format, edit rng: Rng) -> i16 {
  (low, high) = (format.min_code(), format.max_code())
  if rng.chance(0.5) { return i16(rng.between(low, high)) }
  [low, low + 1, -1, 0, high - 1, high][rng.below(6)]
}

test "every format and count weaves, with every length of tail" {
  format = Format { bits: each(8..=16), coding: each(Coding.all) }
  var rng = random.new(format.bits)
  for count in 2..=8 {
    calibration = any_calibration(format, count, edit rng)
    shortest = 120 / format.bits + 1
    expect_plain_result(calibration, List.filled_by(17, extra => shortest + extra), edit rng)
  }
}

test "any run of blocks weaves" (format: Format, count: SlotCount, seed: Int) {
  var rng = random.new(seed)
  calibration = any_calibration(format, count, edit rng)
  lengths = List.filled_by(4, _ => rng.between(16, 60))
  expect_plain_result(calibration, lengths, edit rng)
}

fn pair(delay: Size) -> Calibration {
  order: List<Turn> = [Turn { converter: 1, delay: 3 }, Turn { converter: 0, delay: 3 + delay }]
  Calibration { format: Format { bits: 8 }, order }
}

test "only delays that are within a group of each other can be woven" {
  expect Weaver.of(pair(8)) is not none
  expect Weaver.of(pair(9)) is none
}

test "the weaver declines a block unless each converter has one buffer that holds all of it" {
  var weaver = Weaver.of(pair(2)) else panic("the delays are short")
  bytes = List.filled(16, u8(1))
  (a, b) = (Buffer { converter: 0, first: 0, bytes }, Buffer { converter: 1, first: 0, bytes })
  var out = List.filled(32, hole)
  expect weaver.weave([a], 0, edit out) is none
  expect weaver.weave([a, a], 0, edit out) is none
  expect weaver.weave([a, b, b], 0, edit out) is none
  expect weaver.weave([a, Buffer { ..b, first: 1 }], 0, edit out) is none
  expect weaver.weave([a, Buffer { ..b, bytes: bytes[..15] }], 0, edit out) is none
  expect weaver.weave([a, b], 0, edit out[..30]) is none
  expect out.all(sample => sample == hole)
  expect weaver.weave([a, b], 0, edit out) == 16
}
