// Moves the columns of many rows at once. It transposes 64 rows, so that each of their columns is
// a word, moves those words, and transposes them back.

part proofs/reorder

import cpu/simd512
import ./bits { Line, blank_line, holds, line_bits, line_words }

// Takes rows that are stored as strips, and returns each in one piece. Its bit n is the one that
// was in column `sources[n]`.
pub simd fn columns(strips: [List<Line>], row_count: Size, sources: [Size]) -> List<List<u64>> {
  claim result.size == row_count
  claim every at, row in result { is_reordered(row, strips, at, sources, sources.size) }

  simd512.enable()
  var rows = List.filled_by(row_count, _ => bits.zeros(sources.size))
  var before = List.filled(strips.size, [blank_line; 64])
  for first in 0..row_count by 64 {
    count = min(64, row_count - first)
    for strip, edit square in before {
      invariant every done in 0..strip {
        is_transposed_from(before[done], strips, done, first, count)
      }

      square[..count].copy_from(strips[strip][first..first + count])
      transpose(edit square)
    }

    for at in 0..sources.size.ceil_div(line_bits) {
      square = gather(before, sources.chunk_up_to(at, line_bits))
      prove every row in 0..count {
        every bit in 0..line_bits {
          holds(square[row], bit)
            == (sources.get(at * line_bits + bit) is some(source)
              and holds_across(strips, first + row, source))
        }
      }

      for row in 0..count {
        invariant every place, each in rows {
          is_reordered(
            each,
            strips,
            place,
            sources,
            if place < first {
              sources.size
            } else if place < first + row {
              at * line_bits + line_bits
            } else if place < first + count {
              at * line_bits
            } else {
              0
            },
          )
        }

        bits.xor_line_at(edit rows[first + row], at, square[row])
      }
    }
  }

  rows
}

// A bit of a row that's stored as strips.
pub spec fn holds_across(strips: [List<Line>], row: Int, bit: Int) -> Bool {
  0 <= bit < strips.size * line_bits
    and bits.holds_in(strips[bit / line_bits], row, bit % line_bits)
}

// The row has the first `count` of its new columns, and nothing else.
pub spec fn is_reordered(
  row: [u64],
  strips: [List<Line>],
  at: Int,
  sources: [Size],
  count: Int,
) -> Bool {
  row.size == bits.words_for(sources.size) and every bit: Int {
    holds(row, bit)
      == (bit < count and sources.get(bit) is some(source) and holds_across(strips, at, source))
  }
}

spec fn is_transposed_from(
  square: [Line; 64],
  strips: [List<Line>],
  strip: Int,
  first: Int,
  count: Int,
) -> Bool {
  every row in 0..count {
    every bit in 0..line_bits {
      has_bit(square[bit % 64][bit / 64], row)
        == holds_across(strips, first + row, strip * line_bits + bit)
    }
  }
}

// Returns a line for each of 64 rows, with these columns of their transposed strips.
inline fn gather(squares: [[Line; 64]], sources: [Size]) -> [Line; 64] {
  proved require sources.size <= line_bits
  claim every source in sources { source < squares.size * line_bits }
  claim every row in 0..64 {
    every bit in 0..line_bits {
      holds(result[row], bit)
        == (sources.get(bit) is some(source) and has_bit(column(squares, source), row))
    }
  }

  var square = [blank_line; 64]
  for bit, source in sources {
    invariant every each in 0..line_bits {
      square[each % 64][each / 64] == if each < bit { column(squares, sources[each]) } else { 0 }
    }

    square[bit % 64][bit / 64] = squares[source / line_bits][source % 64][source / 64 % line_words]
  }

  transpose(edit square)
  square
}

spec fn column(squares: [[Line; 64]], source: Int) -> u64 {
  if 0 <= source < squares.size * line_bits {
    squares[source / line_bits][source % 64][source / 64 % line_words]
  } else {
    0
  }
}

// Transposes eight squares of 64 by 64 bits, one in each word of the lines.
simd fn transpose(edit lines: [Line; 64]) {
  claim every row in 0..64 {
    every k in 0..line_words {
      every bit in 0..64 {
        has_bit(lines[row][k], bit) == has_bit((old lines)[bit][k], row)
      }
    }
  }

  simd512.enable()
  original: ProofOnly<[Line; 64]> = proof_only(lines)
  proof crossing_ends()
  swap_corners(edit lines, 32, 0x0000_0000_ffff_ffff, original)
  swap_corners(edit lines, 16, 0x0000_ffff_0000_ffff, original)
  swap_corners(edit lines, 8, 0x00ff_00ff_00ff_00ff, original)
  swap_corners(edit lines, 4, 0x0f0f_0f0f_0f0f_0f0f, original)
  swap_corners(edit lines, 2, 0x3333_3333_3333_3333, original)
  swap_corners(edit lines, 1, 0x5555_5555_5555_5555, original)
}

// Swaps two opposite corners of each square whose side is twice `half`.
inline fn swap_corners(
  edit lines: [Line; 64],
  half: Size,
  low_halves: u64,
  original: ProofOnly<[Line; 64]>,
) {
  proved require is_stage(half, low_halves) and is_crossed(lines, original, 64 - 2 * half)
  claim is_crossed(lines, original, 64 - half)

  for pair in 0..32 {
    invariant every row in 0..64 {
      every k in 0..line_words {
        lines[row][k]
          == if pair_of(row, half) < pair {
            swapped(old lines, row, k, half, low_halves)
          } else {
            (old lines)[row][k]
          }
      }
    }

    proof pairs_cover_rows(pair, half, low_halves)
    upper = pair / half * half * 2 + pair % half
    var top = lines[upper], bottom = lines[upper + half]
    for k in 0..line_words {
      invariant every each in 0..line_words {
        top[each]
            == (if each < k {
              swapped(old lines, upper, each, half, low_halves)
            } else {
              lines[upper][each]
            })
          and bottom[each]
            == (if each < k {
              swapped(old lines, upper + half, each, half, low_halves)
            } else {
              lines[upper + half][each]
            })
      }

      different = ((top[k] >> half) ^ bottom[k]) & low_halves
      top[k] ^= different <<% half
      bottom[k] ^= different
    }

    lines[upper] = top
    lines[upper + half] = bottom
  }

  prove every row in 0..64 { 0 <= pair_of(row, half) < 32 }
  proof stage_crosses(old lines, lines, original, half, low_halves)
}
