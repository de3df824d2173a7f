// Sums of bits, where 1 + 1 is 0. This is all for proofs, and is never compiled.

// Whether an odd number of the terms from 0 up to `count` are true.
pub spec fn odd(count: Int, term: fn(Int) -> Bool) -> Bool {
  if count <= 0 { false } else { odd(count - 1, term) != term(count - 1) }
}

pub proof fn same(count: Int, one: fn(Int) -> Bool, other: fn(Int) -> Bool) {
  require every at in 0..count { one(at) == other(at) }
  claim odd(count, one) == odd(count, other)
}

pub proof fn add(count: Int, sum: fn(Int) -> Bool, one: fn(Int) -> Bool, other: fn(Int) -> Bool) {
  require every at in 0..count { sum(at) == (one(at) != other(at)) }
  claim odd(count, sum) == (odd(count, one) != odd(count, other))
}

// False terms at the end change nothing.
pub proof fn ends_at(end: Int, count: Int, term: fn(Int) -> Bool) {
  require 0 <= end <= count, every at in end..count { not term(at) }
  claim odd(count, term) == odd(end, term)
}

pub proof fn nothing(count: Int, term: fn(Int) -> Bool) {
  require every at in 0..count { not term(at) }
  claim not odd(count, term)
}

pub proof fn only(place: Int, count: Int, term: fn(Int) -> Bool) {
  require every at in 0..count { at == place or not term(at) }
  claim odd(count, term) == (0 <= place < count and term(place))
}

// Splits off the last `size` terms.
pub proof fn split(start: Int, size: Int, term: fn(Int) -> Bool, last: fn(Int) -> Bool) {
  require start >= 0, size >= 0, every at in 0..size { last(at) == term(start + at) }
  claim odd(start + size, term) == (odd(start, term) != odd(size, last))
}

// A sum whose terms are false outside of one word's 64.
pub proof fn in_word(word: Int, count: Int, term: fn(Int) -> Bool, within: fn(Int) -> Bool) {
  require 0 <= word, word * 64 + 64 <= count
  require every at in 0..count {
    term(at) == (word * 64 <= at < word * 64 + 64 and within(at - word * 64))
  }

  claim odd(count, term) == odd(64, within)

  nothing(word * 64, term)
  split(word * 64, 64, term, within)
}

// Weighing a sum of rows gives the sum of their weights.
pub proof fn exchange(
  row_count: Int,
  count: Int,
  picks: fn(Int) -> Bool,
  rows: fn(Int, Int) -> Bool,
  weights: fn(Int) -> Bool,
) {
  claim odd(count, at => odd(row_count, row => picks(row) and rows(row, at)) and weights(at))
    == odd(row_count, row => picks(row) and odd(count, at => rows(row, at) and weights(at)))
}

// The same, for any functions that work out the sum and the rows' weights.
pub proof fn weigh_sum(
  row_count: Int,
  count: Int,
  picks: fn(Int) -> Bool,
  rows: fn(Int, Int) -> Bool,
  weights: fn(Int) -> Bool,
  by_column: fn(Int) -> Bool,
  by_row: fn(Int) -> Bool,
) {
  require every at in 0..count {
    by_column(at) == (odd(row_count, row => picks(row) and rows(row, at)) and weights(at))
  }

  require every row in 0..row_count {
    by_row(row) == (picks(row) and odd(count, at => rows(row, at) and weights(at)))
  }

  claim odd(count, by_column) == odd(row_count, by_row)

  exchange(row_count, count, picks, rows, weights)
  same(count, by_column, at => odd(row_count, row => picks(row) and rows(row, at)) and weights(at))
  same(row_count, by_row, row => picks(row) and odd(count, at => rows(row, at) and weights(at)))
}

// Each column of a row stands for something, and here the 64 of one word come to stand for
// something else. The row means what it did, if each of their bits adds a row for the difference.
pub proof fn substitute(
  word: Int,
  count: Int,
  before: fn(Int) -> Bool,
  after: fn(Int) -> Bool,
  added: fn(Int, Int) -> Bool,
  meant: fn(Int) -> Bool,
  means: fn(Int) -> Bool,
) {
  require 0 <= word, word * 64 + 64 <= count
  require every at in 0..count {
    after(at) == (before(at) != odd(64, bit => before(word * 64 + bit) and added(bit, at)))
  }

  require every at in 0..count { word * 64 <= at < word * 64 + 64 or meant(at) == means(at) }
  require every bit in 0..64 {
    if before(word * 64 + bit) {
      meant(word * 64 + bit)
        == (means(word * 64 + bit) != odd(count, at => added(bit, at) and means(at)))
    }
  }

  claim odd(count, at => after(at) and means(at)) == odd(count, at => before(at) and meant(at))

  exchange(64, count, bit => before(word * 64 + bit), added, means)
  add(
    count,
    at => after(at) and means(at),
    at => before(at) and means(at),
    at => odd(64, bit => before(word * 64 + bit) and added(bit, at)) and means(at),
  )
  add(
    count,
    at => before(at) and meant(at),
    at => before(at) and means(at),
    at => before(at) and meant(at) != means(at),
  )
  in_word(
    word,
    count,
    at => before(at) and meant(at) != means(at),
    bit => before(word * 64 + bit) and odd(count, at => added(bit, at) and means(at)),
  )
}

// A row of bits, which is false beyond its ends.
pub spec fn bit_of(row: [Bool], at: Int) -> Bool { 0 <= at < row.size and row[at] }

// A sum can go through a list of the places where its terms may be true, in any order.
pub proof fn relist(places: [Int], count: Int, term: fn(Int) -> Bool, listed: fn(Int) -> Bool) {
  require every at, place in places { 0 <= place < count and listed(at) == term(place) }
  require every later in 0..places.size {
    every at in 0..later { places[at] != places[later] }
  }

  require every place in 0..count {
    if term(place) { is_among(places, places.size, place) }
  }

  claim odd(places.size, listed) == odd(count, term)

  relist_some(places, places.size, count, term, listed)
  same(count, term, place => term(place) and is_among(places, places.size, place))
}

pub spec fn is_among(places: [Int], end: Int, place: Int) -> Bool {
  any at in 0..min(end, places.size) { places[at] == place }
}

proof fn relist_some(
  places: [Int],
  end: Int,
  count: Int,
  term: fn(Int) -> Bool,
  listed: fn(Int) -> Bool,
) {
  require 0 <= end <= places.size,
    every at, place in places { 0 <= place < count and listed(at) == term(place) }
  require every later in 0..places.size {
    every at in 0..later { places[at] != places[later] }
  }

  decreases end
  claim odd(end, listed) == odd(count, place => term(place) and is_among(places, end, place))

  if end > 0 {
    last = places[end - 1]
    relist_some(places, end - 1, count, term, listed)
    add(
      count,
      place => term(place) and is_among(places, end, place),
      place => term(place) and is_among(places, end - 1, place),
      place => place == last and term(place),
    )
    only(last, count, place => place == last and term(place))
  }
}

// An item of a list, or -1 beyond its ends.
pub spec fn item_at(items: [Int], at: Int) -> Int {
  if 0 <= at < items.size { items[at] } else { -1 }
}

pub proof fn counted(items: [Int], is_counted: fn(Int) -> Bool, term: fn(Int) -> Bool) {
  require every at, item in items { term(at) == is_counted(item) }
  claim (items.count(is_counted) % 2 == 1) == odd(items.size, term)
}
