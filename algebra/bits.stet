// Rows of bits, packed 64 to a word. Bit n is bit n % 64 of word n / 64.

// Vector code takes a row in blocks of this many words, which is 1,024 bits.
pub const block_words = 16

// Returns a row of zeros with room for this many bits. It's a whole number of blocks.
pub fn zeros(bit_count: Size) -> List<u64> {
  List.filled(bit_count.ceil_div(64).round_up(block_words), u64(0))
}

// Returns a copy of `words`, with zeros added to make it the size of `zeros(bit_count)`.
pub fn padded(words: [u64], bit_count: Size) -> List<u64> {
  var row = zeros(bit_count)
  row[..words.size].copy_from(words)
  row
}

pub inline fn has(row: [u64], bit: Size) -> Bool { ((row[bit / 64] >> (bit % 64)) & 1) == 1 }

pub inline fn flip(edit row: [u64], bit: Size) { row[bit / 64] ^= u64(1) << (bit % 64) }

// Exclusive-ors one row into another, with vector instructions.
pub simd fn xor_into(edit target: [u64], source: [u64]) {
  require target.size == source.size

  for at in 0..target.size { target[at] ^= source[at] }
}

// Returns how many bits are set.
pub simd fn count(row: [u64]) -> Int {
  var total = 0
  for word in row { total += word.count_ones() }
  total
}

// Calls `visit` with the number of each bit that's set in a word, from the lowest up.
pub inline fn each_in_word(word: u64, visit: fn(Size)) {
  var left = word
  while left != 0 {
    visit(left.trailing_zeros())
    left &= left - 1
  }
}

// Calls `visit` with the number of each bit that's set in a row, from the lowest up.
pub inline fn each_in_row(row: [u64], visit: fn(Size)) {
  for at, word in row { each_in_word(word, bit => visit(at * 64 + bit)) }
}
