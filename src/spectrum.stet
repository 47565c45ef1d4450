// Shows how strong each frequency is in a recording, by a fast Fourier transform.

import math { pi }

// The transform takes 2^this values. No list is longer.
pub type SizeBits = Int where 1 <= it <= 56

data Complex { real: F64, imaginary: F64 }

// The fewest that hold this many values.
pub fn size_bits_for(size: Size) -> SizeBits {
  claim size <= 1 << result

  max(size - 1, 1).bit_width()
}

// The squared size of the transform, at evenly spaced frequencies from zero to half the rate. The
// values are padded with zeros.
pub fn power_spectrum(values: [F64], bits: SizeBits) -> List<F64> {
  require values.size <= 1 << bits

  claim result.size == (1 << bits) / 2 + 1

  var bins = List.filled(1 << bits, Complex { real: 0.0, imaginary: 0.0 })
  for at, value in values { bins[at].real = value }
  for stage in reverse 0..bits { split_in_halves(edit bins, 1 << stage) }

  // The stages leave each frequency at the index whose bits are its own, reversed.
  List.filled_by(bins.size / 2 + 1, frequency => {
    bin = bins[Int(u64(frequency).reverse_bits() >> (64 - bits))]
    bin.real * bin.real + bin.imaginary * bin.imaginary
  })
}

// Turns each run of `2 * half` values into a half for its even frequencies, and one for its odd.
fn split_in_halves(edit bins: [Complex], half: Size) {
  require half >= 1

  turns = List.filled_by(half, at => {
    angle = -pi * F64(at) / F64(half)
    Complex { real: angle.cos(), imaginary: angle.sin() }
  })

  for start in 0..bins.size - 2 * half + 1 by 2 * half {
    for at, turn in turns {
      (a, b) = (bins[start + at], bins[start + half + at])
      (real, imaginary) = (a.real - b.real, a.imaginary - b.imaginary)
      bins[start + at] = Complex { real: a.real + b.real, imaginary: a.imaginary + b.imaginary }
      bins[start + half + at] = Complex {
        real: real * turn.real - imaginary * turn.imaginary,
        imaginary: real * turn.imaginary + imaginary * turn.real,
      }
    }
  }
}
