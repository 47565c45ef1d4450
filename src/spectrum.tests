test "the spectrum matches the sum that defines it" (codes: List<i16>) {
  values = codes.map(code => F64(code))
  powers = power_spectrum(values, size_bits_for(values.size))
  for frequency, power in powers {
    var real = 0.0, imaginary = 0.0
    for at, value in values {
      angle = pi * F64(at * frequency) / F64(powers.size - 1)
      real += value * angle.cos()
      imaginary += value * angle.sin()
    }

    expect (power.sqrt() - real.hypot(imaginary)).abs() < 1e-4
  }
}

test "values are padded no further than they need" {
  expect [0, 1, 2, 3, 4, 5, 1024, 1025].map(size => size_bits_for(size))
    == [1, 1, 1, 2, 2, 3, 10, 11]
}
