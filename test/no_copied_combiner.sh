#!/bin/sh
set -e

# A helper that takes a combiner mustn't finish a copy, and leave the old shot in the original.
mkdir -p tmp
cat > tmp/copied_combiner.stet <<'END'
import stagger { Calibration, Combiner, Format, Sample, Turn }

fn end_shot(take combiner: Combiner) -> List<Sample> { combiner.finish() }

fn main() {
  order: List<Turn> = [Turn { converter: 0, delay: 1 }, Turn { converter: 1 }]
  var combiner = Combiner(Calibration { format: Format { bits: 12 }, order })
  _ = end_shot(combiner)
  _ = combiner.combine(3, [])
}
END

if report=$(stet check tmp/copied_combiner.stet 2>&1); then
  echo "a combiner that was given away could be used again"
  exit 1
fi

echo "$report" | grep "error: use-after-move"
