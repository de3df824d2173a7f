// Finds short solutions, which may press redundant switches.
//
// Here a solution is a row with a bit for each switch. There's just one for each set of redundant
// switches, since the essential ones then have only one way to finish the job.

import cpu/simd512
import ./bits
import ./solution { Solution }
import ./solver { Solver }

// Returns the solution that makes these presses, and then follows the hints.
pub fn by_way_of(solver: Solver, solution: Solution, presses: [Int]) -> List<u64> {
  var row = bits.zeros(solver.switch_count()), rest = copy solution
  for switch in presses {
    solver.follow_press(edit rest, switch)
    bits.flip(edit row, switch)
  }

  for switch in solver.switches_of(rest) { bits.flip(edit row, switch) }
  row
}

// Returns the shortest solution, by trying every set of shortcuts. Of several, it's the first in
// dictionary order. That one has no copy of an essential switch, since the original comes earlier.
pub simd fn shortest(solver: Solver, solution: Solution, shortcuts: [Int]) -> List<u64> {
  simd512.enable()

  // Each of these is a shortcut and the essential switches that undo it.
  solved = Solution.of(bits.zeros(solver.essential.size))
  detours = shortcuts.map(shortcut => by_way_of(solver, solved, [shortcut]))

  // In a Gray code's order, each set of shortcuts differs from the last by a single one.
  var row = by_way_of(solver, solution, []), best = copy row, fewest = bits.count(row)
  for step in 1..1 << shortcuts.size {
    bits.xor_into(edit row, detours[step.trailing_zeros()])
    length = bits.count(row)
    if length < fewest or (length == fewest and comes_before(row, best)) {
      best = copy row
      fewest = length
    }
  }

  best
}

// Of two solutions of one length, the first has the lowest switch that they don't share.
fn comes_before(row: [u64], other: [u64]) -> Bool {
  for at, word in row {
    unshared = word ^ other[at]
    if unshared != 0 { return ((word >> unshared.trailing_zeros()) & 1) == 1 }
  }

  false
}

// Returns a solution that's as short as the rating at this effort.
pub fn as_rated(solver: Solver, solution: Solution, shortcuts: [Int], effort: Size) -> List<u64> {
  chosen = solver.shortcuts.best_set(solution.presses, effort)
  by_way_of(solver, solution, chosen.map(at => shortcuts[at]))
}
