// Finds short solutions, which may press redundant switches.
//
// They're kept as rows with a bit for each switch. A position has just one solution for each set of
// redundant switches, since the hints are then the only essential ones that finish the job.

part proofs/routes

import cpu/simd512
import ./bits { holds }
import ./parity { odd }
import ./hints { Hints }
import ./solver { Solver, are_presses, ranks_flip }
import ./wires { Wires, is_pressed, row_flips }

// Returns the solution that makes these presses, and then follows the hints.
pub fn beginning_with(solver: Solver, hints: Hints, presses: [Int]) -> List<u64> {
  claim does_as(solver, result, hints)
  claim every switch in 0..solver.wiring().size {
    if wires.is_redundant(solver.wiring(), switch) {
      holds(result, switch) == is_pressed(presses, switch)
    }
  }

  var rest = copy hints
  for at, switch in presses {
    invariant every earlier in presses[..at] { 0 <= earlier < solver.wiring().size }
    invariant if are_presses(hints.presses, solver.essential.size) {
      are_presses(rest.presses, solver.essential.size)
    }

    invariant every lamp: Int {
      ranks_flip(solver.wiring(), solver.essential, rest.presses, lamp)
        == (ranks_flip(solver.wiring(), solver.essential, hints.presses, lamp)
          != (wires.times_flipped(solver.wiring(), presses[..at], lamp) % 2 == 1))
    }

    solver.follow_press(edit rest, switch)
  }

  all = presses.list() + solver.switches_of(rest)
  row = without_pairs(all, solver.switch_count())
  proof solver.row_flips_as_listed(row, all)
  row
}

// Returns a row of the switches that are pressed an odd number of times.
pub fn without_pairs(presses: [Int], switch_count: Size) -> List<u64> {
  claim result.size == bits.words_for(switch_count)
  claim every switch: Int { holds(result, switch) == is_pressed(presses, switch) }

  var row = bits.zeros(switch_count)
  for switch in presses { bits.flip(edit row, switch) }
  row
}

// Returns the shortest solution, by trying every set of shortcuts. Of several, it's the first in
// dictionary order. That one has no copy of a switch, since the original comes earlier.
pub simd fn shortest(solver: Solver, hints: Hints, shortcuts: [Int]) -> List<u64> {
  claim does_as(solver, result, hints)
  claim if solver.are_shortcuts(shortcuts) {
    every other: [Int] {
      if solver.list_does_as(other, hints) { length_of(result) <= other.size }
    }
  }

  simd512.enable()

  // Each of these is a shortcut and the essential switches that undo it.
  solved = Hints.of(bits.zeros(solver.essential.size))
  detours = shortcuts.map(shortcut => beginning_with(solver, solved, [shortcut]))

  // In a Gray code's order, each set of shortcuts differs from the last by a single one.
  var row = beginning_with(solver, hints, []), best = copy row, fewest = bits.count(row)
  proof if solver.are_shortcuts(shortcuts) { set_is_matched(solver, hints, shortcuts, row, 0) }
  for index in 1..1 << shortcuts.size {
    invariant does_as(solver, row, hints) and does_as(solver, best, hints)
    invariant fewest == length_of(best)
    invariant if solver.are_shortcuts(shortcuts) {
      has_set(solver, shortcuts, row, gray(index - 1))
    }

    invariant if solver.are_shortcuts(shortcuts) {
      every earlier in 0..index {
        needs_at_least(solver, hints, shortcuts, gray(earlier), fewest)
      }
    }

    spec before = row
    bits.xor_into(edit row, detours[index.trailing_zeros()])
    proof detour_does_nothing(solver, hints, solved, before, detours[index.trailing_zeros()], row)
    proof if solver.are_shortcuts(shortcuts) {
      gray_flips_one_bit(index, shortcuts.size)
      set_is_matched(solver, hints, shortcuts, row, gray(index))
    }

    length = bits.count(row)
    if length < fewest or (length == fewest and comes_before(row, best)) {
      best = copy row
      fewest = length
    }
  }

  proof if solver.are_shortcuts(shortcuts) { no_set_is_missed(solver, hints, shortcuts, fewest) }
  best
}

// Of two solutions of one length, the first has the lowest switch that they don't share.
fn comes_before(row: [u64], other: [u64]) -> Bool {
  for at, word in row {
    unshared = word ^ other[at]
    if unshared != 0 { return ((word >> unshared.trailing_zeros()) & 1) == 1 }
  }

  false
}
