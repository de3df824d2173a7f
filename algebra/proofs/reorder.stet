// Why swapping corners transposes a square. Each stage exchanges one bit of a row's number with the
// same bit of a column's.

part of reorder

spec fn is_stage(half: Int, low_halves: u64) -> Bool {
  (half == 32 and low_halves == 0x0000_0000_ffff_ffff)
    or (half == 16 and low_halves == 0x0000_ffff_0000_ffff)
    or (half == 8 and low_halves == 0x00ff_00ff_00ff_00ff)
    or (half == 4 and low_halves == 0x0f0f_0f0f_0f0f_0f0f)
    or (half == 2 and low_halves == 0x3333_3333_3333_3333)
    or (half == 1 and low_halves == 0x5555_5555_5555_5555)
}

// A number below 64, with the bits of `mask` taken from another.
spec fn crossed(own: Int, other: Int, mask: Int) -> Int {
  opaque

  claim 0 <= result < 64

  ((own & ~mask) | (other & mask)) & 63
}

spec fn is_crossed(lines: [Line; 64], original: [Line; 64], mask: Int) -> Bool {
  every row in 0..64 {
    every k in 0..line_words {
      every bit in 0..64 {
        has_bit(lines[row][k], bit)
          == has_bit(original[crossed(row, bit, mask)][k], crossed(bit, row, mask))
      }
    }
  }
}

// A row's number without its bit for `half`.
spec fn pair_of(row: Int, half: Int) -> Int {
  require half > 0

  row / (2 * half) * half + row % half
}

spec fn swapped(lines: [Line; 64], row: Int, k: Int, half: Int, low_halves: u64) -> u64 {
  require 0 <= row < 64, 0 <= k < line_words, is_stage(half, low_halves)

  if row & half == 0 {
    lines[row][k]
      ^ (difference(lines[row][k], lines[(row + half) % 64][k], half, low_halves) <<% half)
  } else {
    lines[row][k] ^ difference(lines[(row + 64 - half) % 64][k], lines[row][k], half, low_halves)
  }
}

spec fn difference(top: u64, bottom: u64, half: Int, low_halves: u64) -> u64 {
  require 0 <= half < 64

  ((top >> half) ^ bottom) & low_halves
}

proof fn pairs_cover_rows(pair: Int, half: Int, low_halves: u64) {
  require 0 <= pair < 32, is_stage(half, low_halves)

  upper = pair / half * half * 2 + pair % half
  claim 0 <= upper and upper + half < 64 and upper & half == 0 and (upper + half) & half != 0

  claim every row in 0..64 { 0 <= pair_of(row, half) }
  claim every row in 0..64 {
    (pair_of(row, half) == pair) == (row == upper or row == upper + half)
  }
}

proof fn corners_are_swapped(lines: [Line; 64], half: Int, low_halves: u64) {
  require is_stage(half, low_halves)
  claim every row in 0..64 {
    every k in 0..line_words {
      every bit in 0..64 {
        has_bit(swapped(lines, row, k, half, low_halves), bit)
          == has_bit(lines[crossed(row, bit, half)][k], crossed(bit, row, half))
      }
    }
  } by {
    stage_moves_bits(lines[row][k], lines[(row + half) % 64][k], bit, half, low_halves)
    stage_moves_bits(lines[(row + 64 - half) % 64][k], lines[row][k], bit, half, low_halves)
    crossing(row, bit, half, low_halves)
  }
}

proof fn stage_moves_bits(top: u64, bottom: u64, bit: Int, half: Int, low_halves: u64) {
  require 0 <= bit < 64, is_stage(half, low_halves)

  different = difference(top, bottom, half, low_halves)
  claim has_bit(top ^ (different <<% half), bit)
    == if bit & half == 0 { has_bit(top, bit) } else { has_bit(bottom, bit - half) } by bits
  claim has_bit(bottom ^ different, bit)
    == if bit & half == 0 { has_bit(top, bit + half) } else { has_bit(bottom, bit) } by bits
}

proof fn crossing(own: Int, other: Int, half: Int, low_halves: u64) {
  require 0 <= own < 64, 0 <= other < 64, is_stage(half, low_halves)
  claim crossed(own, other, half)
    == own
      - (if own & half == 0 { 0 } else { half })
      + (if other & half == 0 { 0 } else { half }) by bits
}

proof fn stage_crosses(
  before: [Line; 64],
  after: [Line; 64],
  original: [Line; 64],
  half: Int,
  low_halves: u64,
) {
  require is_stage(half, low_halves), is_crossed(before, original, 64 - 2 * half)
  require every row in 0..64 {
    every k in 0..line_words { after[row][k] == swapped(before, row, k, half, low_halves) }
  }

  claim is_crossed(after, original, 64 - half)

  corners_are_swapped(before, half, low_halves)
  prove every row in 0..64 {
    every bit in 0..64 {
      crossed(crossed(row, bit, half), crossed(bit, row, half), 64 - 2 * half)
        == crossed(row, bit, 64 - half)
    }
  } by bits
}

proof fn crossing_ends() {
  claim every row in 0..64 {
    every bit in 0..64 { crossed(row, bit, 0) == row and crossed(row, bit, 63) == bit }
  } by bits
}
