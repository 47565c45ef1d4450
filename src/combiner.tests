import ./calibration { Turn }
import ./packing { Format }
import ../tests/samples { shown }

// Converter 1 fires first, and converter 0's buffer lags by `delay`.
fn pair(delay: Size = 0) -> Combiner {
  order: List<Turn> = [Turn { converter: 1 }, Turn { converter: 0, delay }]
  Combiner(Calibration { format: Format { bits: 8 }, order })
}

fn buffer(converter: Int, first: Size, bytes: [u8]) -> Buffer { Buffer { converter, first, bytes } }

test "samples come out in firing order, with the clipped ones marked" {
  var combiner = pair()
  stream = combiner.combine(3, [buffer(0, 0, [2, 4, 127]), buffer(1, 0, [1, 3, 128])])
  expect shown(stream) == "1 2 3 4 -128! 127!"
}

test "a prompt converter waits across blocks, and its last samples aren't lost" {
  var combiner = pair(delay: 2)
  expect shown(combiner.combine(1, [buffer(0, 0, [2]), buffer(1, 0, [5])])) == "_ 2"
  expect shown(combiner.combine(2, [buffer(0, 1, [4, 6]), buffer(1, 1, [7, 9])])) == "_ 4 5 6"
  expect shown(combiner.finish()) == "7 _ 9 _"
}

test "a combiner that's finished starts the next shot like a new one" {
  format = Format { bits: 12 }
  order: List<Turn> = [Turn { converter: 0, delay: 1 }, Turn { converter: 1 }]
  var combiner = Combiner(Calibration { format, order })

  (first, second) = (format.pack([10, 30, 50]), format.pack([40, 60, 80]))
  expect shown(combiner.combine(3, [buffer(0, 0, first), buffer(1, 0, second)]))
    == "10 _ 30 40 50 60"
  expect shown(combiner.finish()) == "_ 80"

  (third, fourth) = (format.pack([110, 130, 150]), format.pack([140, 160, 180]))
  stream = combiner.combine(3, [buffer(0, 0, third), buffer(1, 0, fourth)])
  expect shown(stream) == "110 _ 130 140 150 160"
  expect shown(combiner.finish()) == "_ 180"
}

test "finishing again at once gives only holes, and leaves the next sample number at 0" {
  format = Format { bits: 12 }
  order: List<Turn> = [Turn { converter: 0, delay: 1 }, Turn { converter: 1 }]
  var combiner = Combiner(Calibration { format, order })
  (first, second) = (format.pack([10, 30, 50]), format.pack([40, 60, 80]))
  _ = combiner.combine(3, [buffer(0, 0, first), buffer(1, 0, second)])
  expect shown(combiner.finish()) == "_ 80"
  expect shown(combiner.finish()) == "_ _" and combiner.next == 0
}

test "a stall inside a block leaves holes, and the converter comes back on time" {
  var combiner = pair()
  buffers = [buffer(0, 0, [2]), buffer(1, 0, [1, 3, 5, 7]), buffer(0, 3, [8])]
  expect shown(combiner.combine(4, buffers)) == "1 2 3 _ 5 _ 7 8"
}

test "time goes on when nothing arrives, and late samples don't take newer ones' places" {
  var combiner = pair()
  expect shown(combiner.combine(2, [])) == "_ _ _ _"
  expect shown(combiner.combine(1, [buffer(0, 0, [2, 4]), buffer(1, 0, [1, 3, 5])])) == "5 _"
  expect combiner.next == 3
}

test "an empty buffer is ignored, whatever its number" {
  var combiner = pair()
  buffers = [buffer(0, 0, [2]), buffer(0, each(0, 1, 9999), []), buffer(0, 1, [4])]
  expect shown(combiner.combine(2, buffers)) == "_ 2 _ 4"
}

test "a buffer from far in the future isn't used" {
  var combiner = pair()
  expect shown(combiner.combine(1, [buffer(0, 1 << 56, [2]), buffer(1, 0, [1])])) == "1 _"
}

test "a refused block can be sent again" {
  var combiner = pair()
  good = buffer(0, 0, [2, 4])
  expect combiner.combine(2, [good, buffer(each(-1, 2, 8), 0, [1])]) fails :unknown_converter(1)
  expect combiner.combine(2, [good, buffer(0, 1, [9])]) fails :out_of_order(1)
  expect shown(combiner.combine(2, [good])) == "_ 2 _ 4"
}

test "empty rounds can stand in for a refused block, but skipping it leaves only holes" {
  format = Format { bits: 12 }
  order: List<Turn> = [Turn { converter: 0 }, Turn { converter: 1 }]
  var combiner = Combiner(Calibration { format, order })
  (a, b) = (format.pack([10, 30]), format.pack([20, 40]))
  expect shown(combiner.combine(2, [buffer(0, 0, a), buffer(1, 0, b)])) == "10 20 30 40"
  expect combiner.combine(2, [buffer(0, 2, a), buffer(5, 2, b)]) fails :unknown_converter(1)

  is_skipped = each(false, true)
  if is_skipped {
    expect shown(combiner.combine(2, [buffer(0, 4, a), buffer(1, 4, b)])) == "_ _ _ _"
    expect shown(combiner.combine(2, [buffer(0, 6, a), buffer(1, 6, b)])) == "_ _ _ _"
  } else {
    expect shown(combiner.combine(2, [])) == "_ _ _ _"
    expect shown(combiner.combine(2, [buffer(0, 4, a), buffer(1, 4, b)])) == "10 20 30 40"
  }
}

test "the weaver takes ordinary blocks, and gets them back after a stall" {
  var combiner = pair(delay: 6)
  bytes = List.filled(300, u8(1))
  _ = combiner.combine(16, [buffer(0, 0, bytes[..16]), buffer(1, 0, bytes[..16])])
  expect combiner.is_weaving
  _ = combiner.combine(16, [buffer(0, 16, bytes[..16]), buffer(1, 16, [])])
  expect not combiner.is_weaving
  _ = combiner.combine(300, [buffer(0, 32, bytes), buffer(1, 33, bytes[1..])])
  expect combiner.is_weaving
}

test "a block is checked while the weaver has the work too" {
  var combiner = pair(delay: 1)
  bytes = List.filled_by(16, index => u8(index))
  _ = combiner.combine(16, [buffer(0, 0, bytes), buffer(1, 0, bytes)])
  (a, b) = (buffer(0, 16, bytes), buffer(1, 16, bytes))
  expect combiner.combine(16, [a, buffer(2, 16, bytes)]) fails :unknown_converter(1)
  expect combiner.combine(16, [a, a]) fails :out_of_order(1)
  expect combiner.combine(16, [a, b, b]) fails :out_of_order(2)
  expect shown(combiner.combine(16, [a, b])[..4]) == "15 0 0 1"
}
