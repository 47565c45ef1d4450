// Why the weaver's wrapping sums and its marks give the samples that `Correction.apply` does.

part of weaver

spec fn LaneFormat.is_for(self, format: Format) -> Bool {
  half = 1 << (format.bits - 1)
  @bias == (if format.bits < 16 { half } else { 0 })
    and @flip == (if (format.bits < 16) == (format.coding is :offset_binary) { 0 } else { half })
    and @field_mask == 2 * half - 1
    and @biased_max_code == half - 1 + @bias
}

// Says whether a lane's bits stand for a code.
spec fn LaneFormat.holds(self, lane: u16) -> Bool { lane <= @field_mask }

spec fn LaneFormat.holds_all<rows, lanes>(self, group: [[u16; lanes]; rows]) -> Bool {
  every row in 0..rows {
    every k in 0..lanes { @holds(group[row][k]) }
  }
}

spec fn LaneFormat.code_in(self, lane: u16) -> i16 { i16.wrap(lane) -% @bias }

spec fn Weaver.sample_in(self, slot: Int, lane: u16) -> Sample {
  require 0 <= slot < @count

  sample_for(@calibration.format, @calibration.order[slot].correction, @lanes.code_in(lane))
}

spec fn Delays.is_for(self, calibration: Calibration) -> Bool {
  opaque

  every row in 0..2 {
    every k in 0..32 {
      4 * row + k / 8 >= calibration.order.size or @lane_is_for(calibration, row, k)
    }
  }
}

spec fn Delays.lane_is_for(self, calibration: Calibration, row: Int, k: Int) -> Bool {
  require 0 <= row < 2, 0 <= k < 32, 4 * row + k / 8 < calibration.order.size

  wait = wait_of(calibration, 4 * row + k / 8)
  0 <= wait <= max_wait
    and @indexes[row][k] == round_in(k) - wait + (if round_in(k) < wait { 8 } else { 0 })
    and @waits[row][k] == if round_in(k) < wait { 0xffff } else { 0 }
}

// The lane that's due in one of a group's rounds.
spec fn Weaver.due<rows, lanes>(
  self,
  last: [[u16; lanes]; rows],
  group: [[u16; lanes]; rows],
  slot: Int,
  round: Int,
) -> u16 {
  require 0 <= slot < @count, 8 * slot < rows * lanes, 0 <= round < 8

  k = slot % 4 * 8 + lane_of(round)
  if round < wait_of(@calibration, slot) { last[slot / 4][k] } else { group[slot / 4][k] }
}

spec fn corrects_for(rows: [RowCorrection; 2], calibration: Calibration, bias: i16) -> Bool {
  opaque

  every row in 0..2 {
    every pair in 0..16 {
      rows[row].is_for(
        pair,
        calibration.order[(16 * row + pair) % calibration.order.size].correction,
        bias,
      )
    }
  }
}

spec fn RowCorrection.is_for(self, pair: Int, correction: Correction, bias: i16) -> Bool {
  require 0 <= pair < 16

  @offsets[pair] == correction.offset + 1024 - Int(bias) * correction.gain
    and @half_is_for(pair, 0, correction.gain)
    and @half_is_for(pair, 1, correction.gain)
}

spec fn RowCorrection.half_is_for(self, pair: Int, half: Half, gain: Int) -> Bool {
  require 0 <= pair < 16

  (own, other) = (2 * pair + half, 2 * pair + 1 - half)
  Int(@gains[half][0][own]) + Int(@gains[half][1][own]) == gain
    and @gains[half][0][other] == 0
    and @gains[half][1][other] == 0
}

// What `apply` works out for one pair.
spec fn RowCorrection.sum(self, pair: Int, half: Half, low: u16, high: u16) -> i32 {
  require 0 <= pair < 16

  (@offsets[pair] +% products(low, high, @gains[half][0][2 * pair], @gains[half][0][2 * pair + 1]))
    +% products(low, high, @gains[half][1][2 * pair], @gains[half][1][2 * pair + 1])
}

spec fn products(low: u16, high: u16, low_gain: i16, high_gain: i16) -> i32 {
  i32(i16.wrap(low)) * i32(low_gain) +% i32(i16.wrap(high)) * i32(high_gain)
}

proof fn corrects_like_the_formula(
  weaver: Weaver,
  row: Row,
  pair: Int,
  half: Half,
  low: u16,
  high: u16,
) {
  spec lane = if half == 0 { low } else { high }
  spec marks = pair_of(weaver.lanes.mark(low), weaver.lanes.mark(high))

  require 0 <= pair < 16, weaver.lanes.holds(lane)

  claim weaver.marked(weaver.corrections[row].sum(pair, half, low, high), marks, half)
    == weaver.sample_in((16 * row + pair) % weaver.count, lane)

  format = weaver.calibration.format
  correction = weaver.calibration.order[(16 * row + pair) % weaver.count].correction
  marks_the_end_codes(weaver.lanes, format, lane)
  sum_never_wraps(weaver.corrections[row], pair, half, correction, weaver.lanes.bias, low, high)
  mark_replaces_low_bits(
    weaver.corrections[row].sum(pair, half, low, high),
    weaver.lanes.mark(low),
    weaver.lanes.mark(high),
    half,
  )
}

proof fn marks_the_end_codes(lanes: LaneFormat, format: Format, lane: u16) {
  spec half = 1 << (format.bits - 1)
  spec code = lanes.code_in(lane)

  require lanes.is_for(format), lanes.holds(lane)

  claim code == Int(i16.wrap(lane)) - lanes.bias
  claim lanes.mark(lane) == (if code == -half or code == half - 1 { 1 } else { 0 })
}

proof fn sum_never_wraps(
  row: RowCorrection,
  pair: Int,
  half: Half,
  correction: Correction,
  bias: i16,
  low: u16,
  high: u16,
) {
  spec signed = Int(i16.wrap(if half == 0 { low } else { high }))

  require 0 <= pair < 16, row.is_for(pair, correction, bias), -32_768 <= signed - bias <= 32_767

  claim row.sum(pair, half, low, high) == correction.rounded(i32(signed - bias))
}

proof fn mark_replaces_low_bits(sum: i32, low: u16, high: u16, half: Half) {
  spec mark = i32.wrap(pair_of(low, high) >> (16 * half))

  require low <= 1, high <= 1

  claim (mark ^ ((mark ^ sum) & level_mask))
    == (sum & level_mask) + (if half == 0 { low } else { high }) by bits
}
