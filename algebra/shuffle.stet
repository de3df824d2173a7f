// Picks the switches that `deal` presses, by their ranks.
//
// A game may save just a seed, so nothing here may change what's picked.

import random
import ./bits

// Returns `count` different numbers below `limit`, both as a list and as a row of bits. This is the
// start of a Fisher-Yates shuffle, which picks what `Rng.sample` would, but faster.
pub fn pick(count: Size, limit: Size, seed: Int) -> (List<Size>, List<u64>) {
  require count <= limit
  claim result.0.size == count and bits.are_distinct(result.0)
  claim every number in result.0 { number < limit }
  claim result.1.size == bits.words_for(limit) and every number: Int {
    bits.holds(result.1, number) == any each in result.0 { each == number }
  }

  var rng = random.new(seed), numbers = List.filled_by(limit, number => Size(number))
  var row = bits.zeros(limit)
  for at in 0..count {
    invariant every number in numbers { number < limit }
    invariant every later in 0..numbers.size {
      every each in 0..later { numbers[each] != numbers[later] }
    }

    // The row has just the numbers that have been swapped to the front.
    invariant every number: Int {
      bits.holds(row, number) == any each in 0..at { numbers[each] == number }
    }

    numbers.swap(at, at + rng.below(limit - at))
    bits.flip(edit row, numbers[at])
  }

  numbers.truncate(count)
  (numbers, row)
}
