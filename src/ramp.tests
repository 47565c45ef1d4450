const twelve_bits = Format { bits: 12 }

// Rests at -1000 until sample 100, and then climbs by `step` codes a sample to rest at 1400.
fn clean_ramp(step: Int = 40) -> List<i16> {
  List.filled_by(300, index => i16((-1000 + (index - 100) * step).clamp(-1000, 1400)))
}

fn measured(codes: [i16]) -> Ramp { measure(twelve_bits, 3, codes, 0.5) }

test "a clean ramp is only in doubt by rounding and nonlinearity, rising or falling" {
  sign = each(1, -1)
  codes = clean_ramp().map(code => code * i16(sign))
  ramp = measured(codes)
  levels = shared_levels(codes, ramp.rests, ramp.rests)
  expect levels.midpoint == F64(200 * sign) and levels.swing == F64(2400 * sign)
  expect ramp.time == 130.0 and ramp.doubt == 2.0 / 40.0 and ramp.length == 60.0
}

test "a glitch on the slope widens the doubt by more than it moves the time" {
  var codes = clean_ramp()
  codes[each(110..150)] += 300
  ramp = measured(codes)
  expect (ramp.time - 130.0).abs() < ramp.doubt
}

test "a recording that misses either rest is refused" {
  (from, to) = each((0, 0), (0, 1), (0, 150), (0, 180), (80, 300), (110, 300))
  expect measured(clean_ramp()[from..to]) fails :no_rest(3)
}

test "a bare slope is refused" {
  expect measured(List.filled_by(300, index => i16(index * 5))) fails :no_rest(3)
}

test "a spike in a rest is refused" {
  var codes = clean_ramp()
  codes[each(0, 50, 250, 299)] += 100
  expect measured(codes) fails :no_rest(3)
}

test "a rest that drifts is refused" {
  var codes = clean_ramp()
  for index in 200..300 { codes[index] += i16((index - 200) / 15) }
  expect measured(codes) fails :no_rest(3)
}

test "a converter that's stuck or unplugged is refused" {
  flicker = each(0, 2)
  expect measured(List.filled_by(300, index => i16(index % 3 * flicker))) fails :no_ramp(3)
}

test "a step is refused, with or without a ledge" {
  var codes = clean_ramp(2400)
  expect measured(codes) fails :too_steep(3)
  codes[101..120].fill(200)
  expect measured(codes) fails :no_ramp(3)
}

test "a ramp that reaches an end code is refused" {
  shift = each(647, -1048)
  expect measured(clean_ramp().map(code => code + i16(shift))) fails :clipped(3)
}

test "the whole of a rest counts, unless it differs from the part that's shared" {
  // Each rest flickers, and its outer half is `step` codes further out in every fourth sample.
  (step, swing) = each((1, 2400.25), (8, 2400.0))
  after = List.filled_by(128, index => {
    i16(1199 + index % 2 * 2 + if index >= 64 and index % 4 == 0 { step } else { 0 })
  })

  codes = after.reversed().map(code => -code) + after
  (own, shared) = (Rests { before: 128, after: 128 }, Rests { before: 64, after: 64 })
  expect shared_levels(codes, own, shared) == Levels { midpoint: 0.0, swing }
}
