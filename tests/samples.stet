// Puts samples in forms that tests can compare.

import stagger { Sample, levels_per_code }
import ./plain { Reading }

// For comparing with the plain version.
pub fn readings(samples: [Sample]) -> List<Reading> {
  samples.map(sample => Reading { mark: sample.mark(), level: sample.level() })
}

// Writes levels in codes, and a hole as _. Puts ! after a clipped level and ? after an untimed one.
pub fn shown(samples: [Sample]) -> Text {
  words = samples.map(sample => {
    level = F64(sample.level() else 0) / F64(levels_per_code)
    match sample.mark() {
      :good => "{level}"
      :clipped => "{level}!"
      :untimed => "{level}?"
      :hole => "_"
    }
  })

  words.join(" ")
}
