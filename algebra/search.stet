// Chooses which search an effort gets. Ratings, routes and deals by par all go through here.

import ./bits
import ./distances { Distances }
import ./hints { Hints }
import ./routes
import ./solver { Solver }
import ./wires { turns_off }

type Method =
  | look_up(read Distances)  // A tiny board's table has every answer.
  | combine_all              // Every set of the board's shortcuts is tried.
  | combine_first            // Only sets of its first few are, so the best may be missed.

pub type Search { pub readonly solver: read Solver, effort: Size, method: Method }
  claim if @method is :look_up(known) { @solver.has_jumps(known.all_jumps()) }
  claim if @method is :combine_all { @solver.shortcuts.are_within(@effort) }

// A board only has a table if it has more shortcuts than essential switches. So an effort that's
// too low for the table is too low to combine them all, and every exact search of a board is the
// same.
pub fn Search.new(solver: Solver, effort: Size) -> Search {
  claim identical(result.solver, solver)

  if solver.distances is some(known) and solver.essential.size <= effort {
    return Search { solver, effort, method: :look_up(known) }
  }

  method: Method = if solver.shortcuts.are_within(effort) { :combine_all } else { :combine_first }
  Search { solver, effort, method }
}

// Says whether it's sure to find a shortest solution, which is when its effort covers the board.
pub fn Search.is_exact(self) -> Bool { @method is not :combine_first }

// Returns the rating, which is the length of the shortest solution that it finds.
pub fn Search.fewest_presses(self, hints: Hints) -> Size {
  match @method {
    :look_up(known) => known.fewest_presses(hints.presses)
    :combine_all | :combine_first => @solver.shortcuts.fewest_presses(hints.presses, @effort)
  }
}

// Returns a solution of that length, with a bit for each switch.
pub fn Search.as_rated(self, hints: Hints) -> List<u64> {
  claim routes.does_as(@solver, result, hints)

  shortcuts = match @method {
    :look_up(known) => known.best_set(hints.presses)
    :combine_all | :combine_first => @solver.shortcuts.best_set(hints.presses, @effort)
  }

  routes.beginning_with(@solver, hints, shortcuts)
}

// Returns the shortest solution that's first in dictionary order, or none if the search isn't
// exact.
pub fn Search.shortest(self, hints: Hints, lit: ProofOnly<[u64]>) -> List<Int>? {
  claim if @solver.solves(hints.presses, lit) and result is some(switches) {
    turns_off(@solver.wiring(), switches, lit)
      and bits.is_ascending(switches)
      and every other: [Int] {
        if turns_off(@solver.wiring(), other, lit) { switches.size <= other.size }
      }
  }

  match @method {
    :look_up(known) => {
      proof if @solver.solves(hints.presses, lit) {
        @solver.sums_tell_solutions(known.all_jumps(), hints.presses, lit)
      }

      known.shortest(hints.presses)
    }
    :combine_all => {
      row = routes.shortest(@solver, hints, @solver.shortcuts.switches())
      switches = bits.numbers_in(row)
      proof routes.list_is_like_row(@solver, hints, row, switches)
      switches
    }
    :combine_first => none
  }
}
