// Weaves lines of samples, one from each converter, into a single stream.

import ./sample { Sample }

type LineCount = Int where 1 <= it <= 8

// Fills `out` with the first sample of each line, then the second of each, and so on. The lines
// start `stride` apart.
pub fn interleave(lines: [Sample], stride: Size, count: LineCount, edit out: [Sample]) {
  require out.size % count == 0, (count - 1) * stride + out.size / count <= lines.size

  claim every at in 0..out.size { out[at] == lines[at % count * stride + at / count] }
  claim never panics

  match count {
    1 => out.copy_from(lines[..out.size])
    2 => transpose<2, 2>(lines, stride, edit out)
    3 => transpose<3, 3>(lines, stride, edit out)
    4 => transpose<4, 4>(lines, stride, edit out)
    5 => transpose<5, 8>(lines, stride, edit out)
    6 => transpose<6, 8>(lines, stride, edit out)
    7 => transpose<7, 8>(lines, stride, edit out)
    8 => transpose<8, 8>(lines, stride, edit out)
  }
}

// Takes a vector of eight samples from each line, and shuffles them into `width` vectors. The
// direct shuffle of seven lines is four times slower than that of eight, so from five lines up
// they're padded to eight. Each vector is then one round, and its padding is overwritten by the
// next.
simd fn transpose<count, width>(lines: [Sample], stride: Size, edit out: [Sample]) {
  require out.size % count == 0, (count - 1) * stride + out.size / count <= lines.size

  claim every at in 0..out.size { out[at] == lines[at % count * stride + at / count] }
  claim never panics

  rounds = out.size / count
  span = 7 * count + width  // Eight rounds, and the last one's padding.
  var done: Size = 0
  while done * count + span <= out.size {
    invariant done <= rounds
    invariant every at in 0..done * count { out[at] == lines[at % count * stride + at / count] }

    var rows = [[Sample(0); 8]; width]
    for line in 0..count {
      source = lines[line * stride + done..][..8]
      for k in 0..8 { rows[line][k] = source[k] }
    }

    prove every line in 0..count {
      every k in 0..8 { rows[line][k] == lines[line * stride + done + k] }
    }

    edit target = out[done * count..][..span]
    for vector in 0..width {
      var woven = [Sample(0); 8]
      for k in 0..8 {
        woven[k] = rows[(8 * vector + k) % width][(8 * vector + k) / width]
      }

      start = vector * (8 * count / width)
      for k in 0..8 { target[start + k] = woven[k] }
    }

    prove every at in 0..8 * count { target[at] == rows[at % count][at / count] }
    prove every at in done * count..(done + 8) * count {
      out[at] == rows[at % count][at / count - done]
    } by {
      prove out[at] == out[done * count + (at - done * count)]
    }

    done += 8
  }

  for round in done..rounds {
    invariant every at in 0..round * count { out[at] == lines[at % count * stride + at / count] }

    for line in 0..count {
      invariant every at in 0..round * count + line {
        out[at] == lines[at % count * stride + at / count]
      }

      out[round * count + line] = lines[line * stride + round]
    }
  }
}
