// Rows of bits, packed 64 to a word. Bit n is bit n % 64 of word n / 64.
//
// Here and in the other modules, `simd512.enable()` gives a function a version for AVX-512. The
// versions for other processors do just the same.

import masks
import cpu/simd512
import ./parity { odd }

// Vector code takes a row in lines of 512 bits, which is a cache line and the widest vector.
pub const line_words = 8
pub const line_bits = line_words * 64
pub type Line = [u64; line_words]
pub const blank_line: Line = [0; line_words]

// Returns a row of zeros with room for this many bits. It's a whole number of lines.
pub fn zeros(bit_count: Size) -> List<u64> {
  claim result.size == words_for(bit_count)
  claim every bit: Int { not holds(result, bit) }

  List.filled(bit_count.ceil_div(line_bits) * line_words, u64(0))
}

pub spec fn words_for(bit_count: Int) -> Int {
  (bit_count + line_bits - 1) / line_bits * line_words
}

// Returns a row like `zeros(bit_count)` with these bits set, or none if one is out of range. They
// may come in any order, and may repeat.
//
// Setting a bit has to wait for the last change to its word, but storing a byte waits for nothing.
// So each number marks a byte, and then the bytes are packed, 64 at a time.
pub simd fn row_of(numbers: [Int], bit_count: Size) -> List<u64>? {
  claim (result is not none) == every number in numbers { 0 <= number < bit_count }
  claim if result is some(row) {
    row.size == words_for(bit_count) and every bit: Int { holds(row, bit) == numbers.has(bit) }
  }

  simd512.enable()
  var marks = List.filled(bit_count.round_up(64), u8(0))
  if not mark_all(edit marks[..bit_count], numbers) { return none }

  var row = zeros(bit_count)
  for at in 0..marks.size / 64 {
    invariant every bit: Int { holds(row, bit) == (0 <= bit < at * 64 and marks[bit] != 0) }

    word = marks[at * 64..at * 64 + 64]
    row[at] = masks.bitmask_x64(bit => word[bit] != 0)
  }

  row
}

// A long list is seldom in the cache, and memory is quicker with several streams than with one. So
// the list is read in parts, a cache line of each in turn, and asked for this many items ahead.
const stream_count = 4
const numbers_per_line = 8
const lead = 128

// Returns false if a number is out of range.
inline fn mark_all(edit marks: [u8], numbers: [Int]) -> Bool {
  claim result == every number in numbers { 0 <= number < marks.size }
  claim if result {
    every number: Int {
      is_marked(marks, number) == (is_marked(old marks, number) or numbers.has(number))
    }
  }

  part_size = (numbers.size / stream_count).round_down(numbers_per_line)
  for at in 0..min(lead, part_size) by numbers_per_line {
    for stream in 0..stream_count { numbers.prefetch(stream * part_size + at) }
  }

  for line in 0..part_size / numbers_per_line {
    invariant every number: Int {
      if is_marked(marks, number) {
        is_marked(old marks, number) or numbers.has(number)
      } else {
        not is_marked(old marks, number)
      }
    }

    invariant every stream in 0..stream_count {
      every i in stream * part_size..stream * part_size + line * numbers_per_line {
        is_marked(marks, numbers[i])
      }
    }

    at = line * numbers_per_line
    for stream in 0..stream_count {
      start = stream * part_size + at
      numbers.prefetch(start + lead)
      for number in numbers[start..start + numbers_per_line] {
        if not mark(edit marks, number) { return false }
      }
    }
  }

  for number in numbers[stream_count * part_size..] {
    if not mark(edit marks, number) { return false }
  }

  true
}

spec fn is_marked(marks: [u8], number: Int) -> Bool {
  0 <= number < marks.size and marks[number] != 0
}

inline fn mark(edit marks: [u8], number: Int) -> Bool {
  claim result == (0 <= number < marks.size)
  claim every other: Int {
    is_marked(marks, other) == (is_marked(old marks, other) or (result and other == number))
  }

  // A negative number becomes a huge one, so a single comparison refuses both kinds.
  unsigned = u64.wrap(number)
  if unsigned >= u64(marks.size) { return false }
  marks[Int(unsigned)] = 1
  true
}

// Returns the numbers of the bits that are set, in ascending order.
pub fn numbers_in(row: [u64]) -> List<Int> {
  claim every bit: Int { result.has(bit) == holds(row, bit) }
  claim is_ascending(result)

  var numbers = List<Int>()
  numbers.reserve(count(row))
  for at, word in row {
    var left = word
    while left != 0 {
      invariant every k in 0..64 {
        if has_bit(left, k) { has_bit(word, k) }
      }

      invariant every bit: Int {
        numbers.has(bit)
          == (bit < at * 64 + 64 and holds(row, bit) and not has_bit(left, bit - at * 64))
      }

      invariant is_ascending(numbers)
      invariant every number in numbers { number < at * 64 + left.trailing_zeros() }

      numbers.push(at * 64 + masks.first_set_bit(left))
      left = masks.clear_first_set_bit(left)
    }
  }

  numbers
}

pub spec fn is_ascending(numbers: [Int]) -> Bool {
  every later in 0..numbers.size {
    every at in 0..later { numbers[at] < numbers[later] }
  }
}

// Like `has`, for claims about any number at all.
pub spec fn holds(row: [u64], bit: Int) -> Bool {
  0 <= bit < row.size * 64 and has_bit(row[bit / 64], bit % 64)
}

pub spec fn is_empty(row: [u64]) -> Bool {
  every bit: Int { not holds(row, bit) }
}

pub proof fn same_bits_are_equal(one: [u64], other: [u64]) {
  require one.size == other.size <= 1 << 56, every bit: Int { holds(one, bit) == holds(other, bit) }
  claim one == other

  prove every at in 0..one.size { one[at] == other[at] } by { words_are_equal(one[at], other[at]) }
}

proof fn words_are_equal(one: u64, other: u64) {
  require every bit in 0..64 { has_bit(one, bit) == has_bit(other, bit) }
  claim one == other
}

pub spec fn is_within(word: u64, mask: u64) -> Bool {
  every bit in 0..64 {
    if has_bit(word, bit) { has_bit(mask, bit) }
  }
}

// The same for one of several lines.
pub spec fn holds_in(lines: [Line], row: Int, bit: Int) -> Bool {
  0 <= row < lines.size and holds(lines[row], bit)
}

pub inline fn has(row: [u64], bit: Size) -> Bool {
  claim result == holds(row, bit)

  ((row[bit / 64] >> (bit % 64)) & 1) == 1
}

pub inline fn flip(edit row: [u64], bit: Size) {
  claim every other: Int {
    holds(row, other) == (holds(old row, other) != (other == bit))
  }

  row[bit / 64] ^= u64(1) << (bit % 64)
}

// Exclusive-ors one row into another, with vector instructions.
pub simd fn xor_into(edit target: [u64], source: [u64]) {
  require target.size == source.size
  claim every bit: Int {
    holds(target, bit) == (holds(old target, bit) != holds(source, bit))
  }

  simd512.enable()
  for at in 0..target.size { target[at] ^= source[at] }
}

// Returns the lowest bit that's set in this word of a row or a later one.
pub inline fn first_from(row: [u64], word: Size) -> Size? {
  claim if result is some(first) { word * 64 <= first and holds(row, first) }
  claim every bit in word * 64..(result else row.size * 64) { not holds(row, bit) }

  for at in word..row.size {
    if row[at] != 0 { return at * 64 + row[at].trailing_zeros() }
  }

  none
}

// Returns how many bits are set.
pub simd fn count(row: [u64]) -> Int {
  claim never panics
  claim result == count_below(row, row.size * 64)

  simd512.enable()
  var total = 0
  for at, word in row {
    proof count_of_word(row, at, 64)
    total += word.count_ones()
  }

  total
}

// How many of the bits below `end` are set.
pub spec fn count_below(row: [u64], end: Int) -> Int {
  claim 0 <= result <= max(end, 0)

  if end <= 0 { 0 } else { count_below(row, end - 1) + Int(holds(row, end - 1)) }
}

pub proof fn count_of_empty(row: [u64]) {
  require row.size <= 1 << 56
  claim (count_below(row, row.size * 64) == 0) == is_empty(row)
}

pub proof fn count_without(before: [u64], after: [u64], cleared: Int) {
  require before.size == after.size, before.size <= 1 << 56, holds(before, cleared)
  require every bit: Int {
    holds(after, bit) == (holds(before, bit) != (bit == cleared))
  }

  claim count_below(after, after.size * 64) == count_below(before, before.size * 64) - 1

  prove every end in 0..=before.size * 64 {
    count_below(after, end) == count_below(before, end) - Int(cleared < end)
  }
}

proof fn count_of_word(row: [u64], at: Int, end: Int) {
  require 0 <= at < row.size, 0 <= end <= 64
  claim count_below(row, at * 64 + end) == count_below(row, at * 64) + count_ones(row[at], end)
}

// A row has a bit for each of its numbers, unless some of them are the same.
pub proof fn count_shows_repeats(row: [u64], numbers: [Int]) {
  require every bit: Int { holds(row, bit) == numbers.has(bit) }
  require row.size <= 1 << 56, every number in numbers { holds(row, number) }
  claim (count_below(row, row.size * 64) == numbers.size) == are_distinct(numbers)

  members_are_distinct(numbers, row.size * 64)
}

// A row has no more bits than any list that has them all.
pub proof fn count_is_within(row: [u64], numbers: [Int], end: Int) {
  require every bit in 0..end {
    if holds(row, bit) { numbers.has(bit) }
  }

  decreases end
  claim count_below(row, end) <= numbers.count(number => number < end)

  if end > 0 { count_is_within(row, numbers, end - 1) }
}

pub spec fn are_distinct(numbers: [Int]) -> Bool {
  every at, number in numbers { not numbers[..at].has(number) }
}

spec fn members_below(numbers: [Int], end: Int) -> Int {
  if end <= 0 { 0 } else { members_below(numbers, end - 1) + Int(numbers.has(end - 1)) }
}

proof fn members_are_distinct(numbers: [Int], end: Int) {
  require every number in numbers { 0 <= number < end }
  claim members_below(numbers, end) <= numbers.size
  claim (members_below(numbers, end) == numbers.size) == are_distinct(numbers)

  if numbers.last() is some(last) {
    earlier = numbers[..numbers.size - 1]
    members_are_distinct(earlier, end)
    prove every limit in 0..=end {
      members_below(numbers, limit)
        == members_below(earlier, limit) + Int(last < limit and not earlier.has(last))
    }
  }
}

// Returns how many bits are set in both rows.
pub simd fn count_shared(first: [u64], second: [u64]) -> Int {
  require first.size == second.size
  claim (result % 2 == 1) == odd(first.size * 64, bit => holds(first, bit) and holds(second, bit))

  simd512.enable()
  var total = 0
  for at in 0..first.size {
    invariant total >= 0
    invariant (total % 2 == 1) == odd(at * 64, bit => holds(first, bit) and holds(second, bit))

    shared = first[at] & second[at]
    proof parity_of_word(shared)
    proof parity.split(
      at * 64,
      64,
      bit => holds(first, bit) and holds(second, bit),
      bit => has_bit(shared, bit),
    )
    total += shared.count_ones()
  }

  total
}

pub proof fn parity_of_word(word: u64) {
  claim (word.count_ones() % 2 == 1) == odd(64, bit => has_bit(word, bit))
}

// Calls `visit` with the number of each bit that's set in a word, from the lowest up.
pub inline fn each_in_word(word: u64, visit: fn(Int)) {
  var left = word
  while left != 0 {
    invariant every bit in 0..64 {
      has_bit(left, bit) == (has_bit(word, bit) and bit >= left.trailing_zeros())
    }

    visit(left.trailing_zeros())
    left &= left - 1
  }
}

// A sum of lines over a word's bits can go from one that's set to the next, as `each_in_word` does.
pub proof fn unset_bits_add_nothing(word: u64, from: Int, to: Int, lines: fn(Int, Int) -> Bool) {
  require 0 <= from <= to, every each in from..to { not has_bit(word, each) }
  claim every bit in 0..line_bits {
    odd(to, each => has_bit(word, each) and lines(each, bit))
      == odd(from, each => has_bit(word, each) and lines(each, bit))
  }
}

pub inline fn line_at(row: [u64], at: Size) -> Line {
  claim every bit in 0..line_bits { holds(result, bit) == holds(row, at * line_bits + bit) }

  words = row.chunk(at, line_words)
  var line = blank_line
  for k in 0..line_words { line[k] = words[k] }
  line
}

pub inline fn xor_line_at(edit row: [u64], at: Size, line: Line) {
  claim every bit: Int {
    holds(row, bit) == (holds(old row, bit) != holds(line, bit - at * line_bits))
  }

  edit words = row.chunk(at, line_words)
  for k in 0..line_words { words[k] ^= line[k] }
}

pub inline fn xor_line(edit target: Line, source: Line) {
  claim every bit: Int {
    holds(target, bit) == (holds(old target, bit) != holds(source, bit))
  }

  for k in 0..line_words { target[k] ^= source[k] }
}

pub inline fn masked(line: Line, mask: Line) -> Line {
  claim every bit: Int {
    holds(result, bit) == (holds(line, bit) and holds(mask, bit))
  }

  var kept = line
  for k in 0..line_words { kept[k] &= mask[k] }
  kept
}

pub inline fn is_blank(line: Line) -> Bool {
  claim if result {
    every bit: Int { not holds(line, bit) }
  }

  var seen: u64 = 0
  for word in line { seen |= word }
  seen == 0
}

pub simd fn are_blank(lines: [Line; 64]) -> Bool {
  claim if result {
    every line in lines {
      every bit: Int { not holds(line, bit) }
    }
  }

  simd512.enable()
  var seen = blank_line
  for at, line in lines {
    invariant every earlier in lines[..at] {
      every bit: Int {
        if holds(earlier, bit) { holds(seen, bit) }
      }
    }

    for k in 0..line_words { seen[k] |= line[k] }
  }

  is_blank(seen)
}

// Returns 1 if an odd number of bits are set, and otherwise 0.
pub inline fn parity_of(line: Line) -> u64 {
  claim result == Int(odd(line_bits, bit => holds(line, bit)))

  var folded: u64 = 0
  for at, word in line {
    invariant odd(64, bit => has_bit(folded, bit)) == odd(at * 64, bit => holds(line, bit))

    proof parity.split(at * 64, 64, bit => holds(line, bit), bit => has_bit(word, bit))
    proof parity.add(
      64,
      bit => has_bit(folded ^ word, bit),
      bit => has_bit(folded, bit),
      bit => has_bit(word, bit),
    )
    folded ^= word
  }

  proof parity_of_word(folded)
  u64(folded.count_ones() % 2)
}
