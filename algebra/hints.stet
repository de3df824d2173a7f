// A *solution* is any presses that turn a position's lamps off. Just one has only essential
// switches, and those are the position's *hints*. They're a row with a bit for each essential
// switch, by rank.

import ./bits

// What a press does to the hints. A redundant switch has the essential ones that do the same.
pub type Effect = essential(rank: Size) | redundant(List<u64>)

// `first` is the lowest bit that's set, so that a hint needs no search.
pub type Hints { pub readonly presses: List<u64>, pub readonly first: Size? }
  claim if @first is some(first) { bits.holds(@presses, first) }
  claim every rank in 0..(@first else @presses.size * 64) { not bits.holds(@presses, rank) }

pub fn Hints.of(take presses: List<u64>) -> Hints {
  claim result.presses == presses

  first = bits.first_from(presses, 0)
  Hints { presses, first }
}

// Adds a press, or cancels it if it's already there.
pub inline fn Hints.toggle(edit self, rank: Size) {
  claim @presses.size == old @presses.size
  claim every each: Int {
    bits.holds(@presses, each) == (bits.holds(old @presses, each) != (each == rank))
  }

  if @first is some(first) and first == rank {
    // `first` is at hand before `rank` has been looked up, so using it lets hints overlap.
    bits.flip(edit @presses, first)
    @first = bits.first_from(@presses, first / 64)
  } else {
    bits.flip(edit @presses, rank)
    @first = min(@first else rank, rank)
  }
}

pub fn Hints.toggle_all(edit self, presses: [u64]) {
  claim @presses.size == old @presses.size
  claim every each: Int {
    bits.holds(@presses, each) == (bits.holds(old @presses, each) != bits.holds(presses, each))
  }

  bits.xor_into(edit @presses, presses)
  @first = bits.first_from(@presses, 0)
}
