// Solves a position that's within two presses of home, however redundant the board is.

import ./bits { holds }
import ./wires { Wiring, flips, turns_off }

// Returns the shortest solution that's first in dictionary order, or none if that takes more than
// two presses.
pub fn solve(wiring: Wiring, lit: [u64]) -> List<Int>? {
  spec is_position = lit.size == bits.words_for(wiring.lamp_count)

  claim if is_position and result is some(presses) {
    turns_off(wiring.switches, presses, lit) and bits.is_ascending(presses)
  }

  claim if is_position {
    every other: [Int] {
      if turns_off(wiring.switches, other, lit) { (result?.size else 3) <= other.size }
    }
  }

  if bits.first_from(lit, 0) is none { return [] }

  switch_for = switches_by_lamps(wiring)
  if switch_for.get(lit) is some(only) { return [only] }

  prove every other: [Int] {
    if is_position and turns_off(wiring.switches, other, lit) { other.size >= 2 }
  } by {
    if is_position and turns_off(wiring.switches, other, lit) {
      short_solution_is(wiring, other, lit)
    }
  }

  for first, wires in wiring.switches {
    invariant if is_position {
      every earlier in 0..first {
        every second in 0..wiring.switches.size { not are_pair(wiring, earlier, second, lit) }
      }
    }

    var left = lit.list()
    wires.flip_in(edit left)
    if switch_for.get(left) is some(second) { return [first, second] }
  }

  none
}

// For each row of lamps that one switch flips, returns the first that does.
fn switches_by_lamps(wiring: Wiring) -> Map<List<u64>, Int> {
  claim every row, switch in result { flips_just(wiring, switch, row) }
  claim every row: List<u64> {
    every switch in 0..wiring.switches.size {
      if flips_just(wiring, switch, row) { result.has(row) }
    }
  }

  var switch_for = Map<List<u64>, Int>()
  for switch, wires in reverse wiring.switches {
    invariant every row: List<u64> {
      every later in switch..wiring.switches.size {
        if flips_just(wiring, later, row) { switch_for.has(row) }
      }
    }

    var flipped = bits.zeros(wiring.lamp_count)
    wires.flip_in(edit flipped)
    prove every row: List<u64> {
      if flips_just(wiring, switch, row) { row == flipped }
    } by {
      if flips_just(wiring, switch, row) { bits.same_bits_are_equal(row, flipped) }
    }

    switch_for[flipped] = switch
  }

  switch_for
}

spec fn flips_just(wiring: Wiring, switch: Int, row: [u64]) -> Bool {
  0 <= switch < wiring.switches.size
    and row.size == bits.words_for(wiring.lamp_count)
    and every lamp: Int { holds(row, lamp) == flips(wiring.switches, switch, lamp) }
}

spec fn are_pair(wiring: Wiring, first: Int, second: Int, lit: [u64]) -> Bool {
  every lamp: Int {
    holds(lit, lamp)
      == (flips(wiring.switches, first, lamp) != flips(wiring.switches, second, lamp))
  }
}

proof fn short_solution_is(wiring: Wiring, presses: [Int], lit: [u64]) {
  require turns_off(wiring.switches, presses, lit), lit.size == bits.words_for(wiring.lamp_count)
  claim if presses.size == 0 { bits.is_empty(lit) }
  claim if presses.size == 1 { flips_just(wiring, presses[0], lit) }
  claim if presses.size == 2 { are_pair(wiring, presses[0], presses[1], lit) }
}
