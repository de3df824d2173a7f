// Looks for a puzzle whose shortest solution has a given length.
//
// Random presses are usually a shortest solution already, unless there are many of them. Then the
// search climbs: it keeps their shortest solution, and adds random presses to make up the loss.
//
// A game may save just a seed, so nothing here may change what's found, not even these limits.

import random
import ./bits
import ./hints { Hints }
import ./search { Search }

// A climb can get stuck where no press makes the puzzle harder, so there are several. On a board of
// 5,000 switches and 16 shortcuts, they take up to about half a second in all.
const climb_count = 16
const tries_per_climb = 64

// Returns `par` presses that can't be beaten, or none if it gives up. The first try can be any
// switches that a shortest solution needs, so every puzzle of that par can come up.
pub fn find(search: Search, par: Size, seed: Int) -> List<Int>? {
  require search.is_exact() and par <= search.solver.essential.size

  solver = search.solver

  // A copy of a shortcut is no help, but leaving it out would change what a seed draws.
  pool = solver.switches_to_deal()
  var rng = random.new(seed)
  for _ in 0..climb_count {
    var kept = bits.zeros(solver.switch_count())
    var kept_hints = Hints.of(bits.zeros(solver.essential.size))
    for _ in 0..tries_per_climb {
      kept_count = bits.count(kept)
      added = rng.sample(pool.filter(switch => not bits.has(kept, switch)), par - kept_count)
      var hints = copy kept_hints
      for switch in added { solver.follow_press(edit hints, switch) }

      fewest = search.fewest_presses(hints)
      if fewest == par { return bits.numbers_in(kept) + added }
      if fewest >= kept_count {
        kept = search.as_rated(hints)
        kept_hints = hints
      }
    }
  }

  none
}
