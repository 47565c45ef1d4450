fn turns(converters: [Converter]) -> List<Turn> { converters.map(converter => Turn { converter }) }

test "a firing order names each converter once" {
  expect is_firing_order(turns([0]))
  expect is_firing_order(turns([7, 2, 0, 1, 6, 5, 3, 4]))
  expect not is_firing_order(turns([]))
  expect not is_firing_order(turns([1, 0, 1]))
  expect not is_firing_order(turns([0, 2]))
}

test "prompt converters wait for the most delayed one" {
  calibration = Calibration {
    format: Format { bits: 12 },
    order: [
      Turn { converter: 2, delay: 1 },
      Turn { converter: 0, delay: 3 },
      Turn { converter: 1 },
    ],
  }

  expect calibration.latency() == 3

  // These three were all taken in round 0.
  expect calibration.position(2, 1) == 9
  expect calibration.position(0, 3) == 10
  expect calibration.position(1, 0) == 11
}
