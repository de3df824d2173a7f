// The presses that turn a position's lamps off. It has a bit for each essential switch, by rank.

import ./bits

// `first` is the lowest bit that's set, so that a hint needs no search.
pub type Solution { pub readonly presses: List<u64>, pub readonly first: Size? }

pub fn Solution.of(take presses: List<u64>) -> Solution {
  first = bits.first_from(presses, 0)
  Solution { presses, first }
}

// Adds a press, or cancels it if it's already there.
pub inline fn Solution.toggle(edit self, rank: Size) {
  if @first is some(first) and first == rank {
    // `first` is at hand before `rank` has been looked up, so using it lets hints overlap.
    bits.flip(edit @presses, first)
    @first = bits.first_from(@presses, first / 64)
  } else {
    bits.flip(edit @presses, rank)
    @first = min(@first else rank, rank)
  }
}

pub fn Solution.toggle_all(edit self, presses: [u64]) {
  bits.xor_into(edit @presses, presses)
  @first = bits.first_from(@presses, 0)
}
