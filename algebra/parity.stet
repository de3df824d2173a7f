// Sums of bits, where 1 + 1 is 0. This is all for proofs, and is never compiled.

// Whether an odd number of the terms from 0 up to `count` are true.
pub spec fn odd(count: Int, term: fn(Int) -> Bool) -> Bool {
  if count <= 0 { false } else { odd(count - 1, term) != term(count - 1) }
}

pub proof fn same(count: Int, one: fn(Int) -> Bool, other: fn(Int) -> Bool) {
  require every at in 0..count { one(at) == other(at) }
  claim odd(count, one) == odd(count, other)
}

pub proof fn add(count: Int, sum: fn(Int) -> Bool, one: fn(Int) -> Bool, other: fn(Int) -> Bool) {
  require every at in 0..count { sum(at) == (one(at) != other(at)) }
  claim odd(count, sum) == (odd(count, one) != odd(count, other))
}

// False terms at the end change nothing.
pub proof fn ends_at(end: Int, count: Int, term: fn(Int) -> Bool) {
  require 0 <= end <= count, every at in end..count { not term(at) }
  claim odd(count, term) == odd(end, term)
}

pub proof fn nothing(count: Int, term: fn(Int) -> Bool) {
  require every at in 0..count { not term(at) }
  claim not odd(count, term)
}

pub proof fn only(place: Int, count: Int, term: fn(Int) -> Bool) {
  require every at in 0..count { at == place or not term(at) }
  claim odd(count, term) == (0 <= place < count and term(place))
}

// Splits off the last `size` terms.
pub proof fn split(start: Int, size: Int, term: fn(Int) -> Bool, last: fn(Int) -> Bool) {
  require start >= 0, size >= 0, every at in 0..size { last(at) == term(start + at) }
  claim odd(start + size, term) == (odd(start, term) != odd(size, last))
}
