// Times a day of shots, fed block by block as a driver would. With the argument `check`, it digests
// every sample instead of each block's newest, so that two builds' streams can be compared.

import math { tau }
import stagger { Buffer, Calibration, Combiner, Format, Sample }
import ../examples/simulated_rig { Rig, as_buffers }

const shots = 600
const shot_rounds = 1_000_000
const ramp_rounds = 20_000
const block_sizes = [16, 100, 4096]

// A converter loses the samples from `start` to `end`.
data Stall {
  converter: Int,
  start: Size,
  end: Size,
  // The samples from `end` on. They're packed again, since `end` may be in the middle of a byte.
  resumed: List<u8>,
}

// What a rig recorded. Each of its shots is a replay of this one.
data Recording { format: Format, ramp: List<List<u8>>, shot: List<List<u8>>, stalls: List<Stall> }

fn Recording.new(format: Format, count: Size) -> Recording {
  var rig = Rig(format, count, noise: 1.0, seed: count)
  for edit channel in rig.channels { channel.delay = (count - 1 - channel.slot) * 3 % 7 }
  middle = F64(ramp_rounds * count / 2)
  ramp = rig.record(ramp_rounds, time => 0.8 * ((time - middle) / F64(5 * count)).clamp(-1.0, 1.0))

  // The sine swells and fades, and its peaks clip when it's at its largest.
  shot = rig.record(shot_rounds, time => {
    (0.92 + 0.1 * (time / 20_000.0).sin()) * (tau * time / 1234.5).sin()
  })

  var stalls = List<Stall>(), start = rig.rng.below(50_000)
  while start < shot_rounds - 5000 {
    converter = rig.rng.below(count)
    end = start + rig.rng.between(1, 500)
    codes = List.filled_by(4096, index => format.code_at(shot[converter], end + index))
    stalls.push(Stall { converter, start, end, resumed: format.pack(codes) })
    start += rig.rng.between(40_000, 60_000)
  }

  Recording { format, ramp, shot, stalls }
}

fn Recording.byte_count(self, samples: Size) -> Size { (samples * @format.bits + 7) / 8 }

// Combines the shot in blocks, and passes each part of the stream to `consume`.
fn Recording.replay(self, calibration: Calibration, block: Size, consume: fn([Sample])) {
  var combiner = Combiner(calibration), out = List.filled(block * @shot.size, stagger.hole)
  var buffers = List<Buffer>(), stalls_over = 0
  for first in 0..shot_rounds by block {
    end = min(first + block, shot_rounds)
    (from, to) = (@byte_count(first), @byte_count(end))
    buffers.clear()
    for converter, bytes in @shot {
      buffers.push(Buffer { converter, first, bytes: bytes[from..to] })
    }

    if @stalls.get(stalls_over) is some(stall) and stall.start < end {
      converter = stall.converter
      before = @shot[converter][from..@byte_count(max(stall.start, first))]
      buffers[converter] = Buffer { converter, first, bytes: before }
      if stall.end <= end {
        after = stall.resumed[..@byte_count(end - stall.end)]
        buffers.push(Buffer { converter, first: stall.end, bytes: after })
        stalls_over += 1
      }
    }

    out.truncate((end - first) * @shot.size)
    combiner.combine_into(buffers, edit out)
    consume(out)
  }

  consume(combiner.finish())
}

fn digested(digest: u64, sample: Sample) -> u64 {
  digest *% 1_000_003 +% u64.wrap(Int(sample.level() else 0) * 4 + Int(sample.mark()))
}

fn main() {
  checks_all = Env.args().any(argument => argument == "check")
  recordings = [Recording(Format { bits: 12 }, 8), Recording(Format { bits: 14 }, 4)]

  dawn = Clock.monotonic()
  calibrations = recordings.map(recording => {
    stagger.calibrate(recording.format, recording.ramp.size, as_buffers(recording.ramp))
  })

  Log.line("calibrating both rigs: {(Clock.monotonic() - dawn).micros()} us")

  var digest: u64 = 0, times = [0s; 3]
  for shot in 0..shots {
    rig = Int(shot % 10 == 9)
    start = Clock.monotonic()
    recordings[rig].replay(calibrations[rig], block_sizes[shot % 3], stream => {
      for sample in if checks_all { stream } else { stream.last_items(1) } {
        digest = digested(digest, sample)
      }
    })

    times[shot % 3] += Clock.monotonic() - start
  }

  for index, time in times { Log.line("blocks of {block_sizes[index]}: {time.ms()} ms") }
  Log.line("the whole day: {(Clock.monotonic() - dawn).ms()} ms")
  Console.print("digest {digest}")
}
