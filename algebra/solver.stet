// Answers questions about a board from its equations, which are eliminated only once.

import bitset { BitSet }
import ./bits
import ./elimination
import ./wires { Wires }

pub type Solver {
  // One for each switch, as elimination left them.
  equations: List<List<u64>>,

  // For each lamp that's a pivot, the switch whose equation was solved for it.
  pivot_switches: List<Size?>,

  // The switches in `pivot_switches`. No solution uses any other.
  pub readonly essential: BitSet,
}

// `wiring` has the lamps that each switch flips.
pub fn Solver.new(lamp_count: Size, wiring: [Wires]) -> Solver {
  var equations = wiring.map(wires => {
    var equation = bits.zeros(lamp_count)
    wires.flip_in(edit equation)
    equation
  })

  pivot_switches = elimination.eliminate(edit equations, lamp_count)
  essential = BitSet.of(pivot_switches.filter_map(switch => switch))
  Solver { equations, pivot_switches, essential }
}

// Returns the essential switches that turn these lamps off, or none if no presses do.
pub fn Solver.solve(self, lit: [u64]) -> BitSet? {
  terms = @substituted(lit)
  if @leftover_lamp(terms) is none { @switches_in(terms) } else { none }
}

// For a position that can't be solved, returns some lamps of which an odd number are lit, though
// every switch flips an even number. They're in ascending order.
pub fn Solver.stuck_lamps(self, lit: [u64]) -> List<Int> {
  leftover = @leftover_lamp(@substituted(lit)) else panic("the position can be solved")

  // These are the lamps that each bring `leftover` into a sum.
  var stuck = List<Int>()
  for lamp, pivot_switch in @pivot_switches {
    if lamp == leftover
        or (pivot_switch is some(switch) and bits.has(@equations[switch], leftover)) {
      stuck.push(lamp)
    }
  }

  stuck
}

// Changes a position's solution into that of the position after a press. Solutions add up as
// positions do, so this gives what `solve` would, from one equation at most.
pub fn Solver.follow_press(self, edit solution: BitSet, switch: Size) {
  if not @essential.has(switch) {
    solution.toggle_all(@switches_in(@equations[switch]))
  } else if not solution.remove(switch) {
    solution.add(switch)
  }
}

// Returns the redundant switches that do the work of two or more essential ones. The others do
// nothing, or are copies of one, so they never save a press.
pub fn Solver.shortcuts(self) -> List<Size> {
  var found = List<Size>()
  for switch, equation in @equations {
    if not @essential.has(switch) and bits.count(equation) >= 2 { found.push(switch) }
  }

  found
}

// Returns the length of the shortest solution that uses only essential switches and `shortcuts`,
// by trying every set of those. The position has to be solvable.
pub fn Solver.fewest_presses(self, lit: [u64], shortcuts: [Size]) -> Size {
  require shortcuts.size <= 62

  var essential_presses = @substituted(lit)
  var fewest = bits.count(essential_presses)

  // In a Gray code's order, each set differs from the one before by a single switch.
  for step in 1..1 << shortcuts.size {
    bits.xor_into(edit essential_presses, @equations[shortcuts[step.trailing_zeros()]])
    chosen = step ^ (step >> 1)
    fewest = min(fewest, bits.count(essential_presses) + chosen.count_ones())
  }

  fewest
}

// Writes a position as a sum of switches and of lamps that aren't pivots.
fn Solver.substituted(self, lit: [u64]) -> List<u64> {
  var terms = bits.zeros(@pivot_switches.size)
  for lamp in bits.numbers_in(lit) {
    if @pivot_switches[lamp] is some(switch) {
      bits.xor_into(edit terms, @equations[switch])
    } else {
      bits.flip(edit terms, lamp)
    }
  }

  terms
}

// Returns a lamp that's among the terms. No switches add up to a sum that has one.
fn Solver.leftover_lamp(self, terms: [u64]) -> Size? {
  for lamp, switch in @pivot_switches {
    if switch is none and bits.has(terms, lamp) { return lamp }
  }

  none
}

// Turns a sum with no lamps left in it into the switches' own numbers.
fn Solver.switches_in(self, terms: [u64]) -> BitSet {
  var switches = bits.zeros(@equations.size)
  bits.each_in_row(terms, column => {
    bits.flip(edit switches, @pivot_switches[column] else panic("a lamp is left in the sum"))
  })

  BitSet.of_words(switches)
}
