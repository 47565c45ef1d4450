test "a hole has no level" {
  expect hole.mark() == :hole
  expect hole.level() is none
}

test "the default correction changes nothing" (code: i16) {
  expect Correction {}.apply(code, false).level() == i32(code) * levels_per_code
}

test "the gain applies before the offset" {
  correction = Correction { gain: unity * 5 / 4, offset: -unity / 2 }
  expect correction.apply(100, false).level() == 124 * 16 + 8
}

test "the largest corrections fit, and a clipped sample keeps its level" {
  top = Correction { gain: unity * 3 / 2, offset: 16_000 * unity }.apply(32_767, true)
  expect top.mark() == :clipped and top.level() == 65_150 * 16 + 8

  bottom = Correction { gain: unity * 3 / 2, offset: -16_000 * unity }.apply(-32_768, true)
  expect bottom.mark() == :clipped and bottom.level() == -65_152 * 16
}
