// Solves a position that's within two presses of home, however redundant the board is.

import ./bits
import ./wires { Wiring }

// Returns the shortest solution that's first in dictionary order, or none if that takes more than
// two presses.
pub fn solve(wiring: Wiring, lit: [u64]) -> List<Int>? {
  if bits.first_from(lit, 0) is none { return [] }

  // The first switch that flips just these lamps.
  var switch_for = Map<List<u64>, Int>()
  for switch, wires in reverse wiring.switches {
    var flipped = bits.zeros(wiring.lamp_count)
    wires.flip_in(edit flipped)
    switch_for[flipped] = switch
  }

  if switch_for.get(lit) is some(only) { return [only] }

  for first, wires in wiring.switches {
    var left = lit.list()
    wires.flip_in(edit left)
    if switch_for.get(left) is some(second) { return [first, second] }
  }

  none
}
