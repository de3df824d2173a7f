// Moves the columns of many rows at once. It transposes 64 rows, so that each of their columns is
// a word, moves those words, and transposes them back.

import cpu/simd512
import ./bits { Line, blank_line, line_bits, line_words }

// Takes rows that are stored as strips, and returns each in one piece. Its bit n is the one that
// was in column `sources[n]`.
pub simd fn columns(strips: [List<Line>], row_count: Size, sources: [Size]) -> List<List<u64>> {
  simd512.enable()
  var rows = List.filled_by(row_count, _ => bits.zeros(sources.size))
  var before = List.filled(strips.size, [blank_line; 64])
  for first in 0..row_count by 64 {
    count = min(64, row_count - first)
    for strip, edit square in before {
      square[..count].copy_from(strips[strip][first..first + count])
      transpose(edit square)
    }

    for at in 0..sources.size.ceil_div(line_bits) {
      var square = [blank_line; 64]
      for bit, source in sources.chunk_up_to(at, line_bits) {
        square[bit % 64][bit / 64] =
          before[source / line_bits][source % 64][source / 64 % line_words]
      }

      transpose(edit square)
      for row in 0..count { bits.xor_line_at(edit rows[first + row], at, square[row]) }
    }
  }

  rows
}

// Transposes eight squares of 64 by 64 bits, one in each word of the lines.
simd fn transpose(edit lines: [Line; 64]) {
  simd512.enable()
  swap_corners(edit lines, 32, 0x0000_0000_ffff_ffff)
  swap_corners(edit lines, 16, 0x0000_ffff_0000_ffff)
  swap_corners(edit lines, 8, 0x00ff_00ff_00ff_00ff)
  swap_corners(edit lines, 4, 0x0f0f_0f0f_0f0f_0f0f)
  swap_corners(edit lines, 2, 0x3333_3333_3333_3333)
  swap_corners(edit lines, 1, 0x5555_5555_5555_5555)
}

// Swaps two opposite corners of each square whose side is twice `half`.
inline fn swap_corners(edit lines: [Line; 64], half: Size, low_halves: u64) {
  for pair in 0..32 {
    upper = pair / half * half * 2 + pair % half
    var top = lines[upper], bottom = lines[upper + half]
    for k in 0..line_words {
      different = ((top[k] >> half) ^ bottom[k]) & low_halves
      top[k] ^= different <<% half
      bottom[k] ^= different
    }

    lines[upper] = top
    lines[upper + half] = bottom
  }
}
