// Answers questions about a board from its equations, which are eliminated only once.
//
// A solution uses only essential switches, so it's a row with a bit for each of those. A switch's
// *rank* is its bit in that row, which is how many essential switches come before it.

part proofs/solver

import parallel
import ./answers
import ./bits { Line, holds }
import ./echelon { Echelon }
import ./elimination
import ./model { Model }
import ./parity { bit_of, odd }
import ./reorder
import ./shortcuts { Shortcuts }
import ./solution { Solution }
import ./wires { Wires }

// What a press does to a solution. A redundant switch has the essential ones that do the same.
type Effect = essential(rank: Size) | redundant(List<u64>)

// Each parity set catches about half of the impossible positions that the others miss, and takes
// one pass over the equations to find.
const most_parity_sets = 8

// Some lamps of which every switch flips an even number. All but `lamp` are pivots.
data ParitySet { lamp: Size, members: List<u64> }

pub type Solver {
  echelon: Echelon,

  // The essential switches in ascending order, and the lamp that's the pivot of each.
  pub readonly essential: List<Size>,
  pivots: List<Size>,

  // One for each switch.
  effects: List<Effect>,
  pub readonly shortcuts: Shortcuts,

  // These are for the first lamps that aren't pivots. If there's one for every such lamp, they
  // alone tell which positions can be solved.
  parity_sets: List<ParitySet>,
  has_all_parity_sets: Bool,
}
  claim wires.are_on_board(@echelon.model.wiring, @echelon.model.lamp_count)
  claim are_ranks(@echelon.model, @essential, @pivots, @echelon.model.wiring.size)
  claim @effects.size == @echelon.model.wiring.size
    and every switch, effect in @effects { is_effect(@echelon.model, @essential, effect, switch) }
  claim are_parity_sets(@echelon.model, @parity_sets)
  claim if @has_all_parity_sets { cover_all_lamps(@echelon.model, @parity_sets) }

pub spec fn Solver.model(self) -> Model { @echelon.model }

// A row with a bit for each of this many essential switches.
pub spec fn are_presses(presses: [u64], count: Int) -> Bool {
  presses.size == bits.words_for(count) and every rank: Int {
    if holds(presses, rank) { rank < count }
  }
}

// Whether the switches of these ranks flip a lamp, between them.
pub spec fn ranks_flip(wiring: [Wires], essential: [Size], presses: [u64], lamp: Int) -> Bool {
  opaque

  odd(
    essential.size,
    rank => holds(presses, rank) and wires.flips(wiring, switch_at(essential, rank), lamp),
  )
}

pub spec fn switch_at(switches: [Int], at: Int) -> Int {
  if 0 <= at < switches.size { switches[at] } else { -1 }
}

// `wiring` has the lamps that each switch flips.
pub fn Solver.new(lamp_count: Size, wiring: [Wires]) -> Solver {
  proved require wires.are_on_board(wiring, lamp_count)
  claim result.model().lamp_count == lamp_count and identical(result.model().wiring, wiring)

  echelon = elimination.eliminate(lamp_count, wiring)
  pivot_of = pivots_by_switch(echelon, wiring.size)

  var essential = List<Size>(), pivots = List<Size>(), redundant = List<Size>()
  var effects = List<Effect>()
  essential.reserve(wiring.size)
  pivots.reserve(wiring.size)
  effects.reserve(wiring.size)
  for switch, pivot in pivot_of {
    invariant every each in redundant { each < switch and not echelon.model.is_solved(each) }
    invariant are_ranks(echelon.model, essential, pivots, switch) and effects.size == switch
    invariant every each, effect in effects {
      if echelon.model.is_solved(each) {
        effect is :essential(_) and is_effect(echelon.model, essential, effect, each)
      } else {
        redundant.has(each)
      }
    }

    effects.push(:essential(essential.size))  // If it's redundant, this is replaced below.
    if pivot is some(lamp) {
      essential.push(switch)
      pivots.push(lamp)
    } else {
      redundant.push(switch)
    }
  }

  (rows, (parity_sets, has_all_parity_sets)) = parallel.both_complete(
    () => equivalents(echelon, redundant, pivots),
    () => first_parity_sets(echelon, lamp_count),
  )

  shortcuts = Shortcuts.among(rows)
  spec all_rows = rows
  for at, row in take rows {
    invariant effects.size == wiring.size
    invariant every switch, effect in effects {
      if echelon.model.is_solved(switch) or redundant[..at].has(switch) {
        is_effect(echelon.model, essential, effect, switch)
      } else {
        redundant.has(switch)
      }
    }

    prove row == all_rows[at]
    proof expansion_is_equivalent(echelon.model, essential, pivots, row, redundant[at])
    effects[redundant[at]] = :redundant(row)
  }

  Solver { echelon, essential, pivots, effects, shortcuts, parity_sets, has_all_parity_sets }
}

fn pivots_by_switch(echelon: Echelon, switch_count: Size) -> List<Size?> {
  proved require switch_count == echelon.model.wiring.size
  claim result.size == switch_count
    and every switch, pivot in result { (pivot else -1) == echelon.model.pivot_of(switch) }

  var pivot_of = List<Size?>.filled(switch_count, none)
  lamps = bits.numbers_in(echelon.pivot_lamps)
  for done, lamp in lamps {
    invariant every switch, pivot in pivot_of {
      (pivot else -1)
        == if lamps[..done].has(echelon.model.pivot_of(switch)) {
          echelon.model.pivot_of(switch)
        } else {
          -1
        }
    }

    pivot_of[echelon.pivot_switches[lamp]] = lamp
  }

  pivot_of
}

// Also says whether those are all that there are.
fn first_parity_sets(echelon: Echelon, lamp_count: Size) -> (List<ParitySet>, Bool) {
  proved require lamp_count == echelon.model.lamp_count
  claim are_parity_sets(echelon.model, result.0)
  claim if result.1 { cover_all_lamps(echelon.model, result.0) }

  var lamps = List<Size>(), are_all = true
  for lamp in 0..lamp_count {
    invariant are_all and every each in lamps { not echelon.model.is_pivot(each) }
    invariant every each in 0..lamp { echelon.model.is_pivot(each) or lamps.has(each) }

    if bits.has(echelon.pivot_lamps, lamp) { continue }
    if lamps.size == most_parity_sets {
      are_all = false
      break
    }

    lamps.push(lamp)
  }

  sets = parallel.map(lamps, lamp => ParitySet { lamp, members: echelon.parity_set(lamp) })
  prove every at, lamp in lamps { sets[at].lamp == lamp }
  (sets, are_all)
}

// Returns the essential switches that do the same as each redundant one.
fn equivalents(echelon: Echelon, redundant: [Size], pivots: [Size]) -> List<List<u64>> {
  proved require are_redundant(echelon.model, redundant)
    and every pivot in pivots { pivot < echelon.model.width() }
  claim are_expansions(echelon.model, pivots, result, redundant)

  // A batch shares its tables, so it should be large, but there should be enough to go round.
  batch_size = redundant.size.ceil_div(4).round_up(64).clamp(64, 1024)
  batches = parallel.filled_by(redundant.size.ceil_div(batch_size), at => {
    expand_batch(echelon, redundant.chunk_up_to(at, batch_size), pivots)
  })

  var rows = List<List<u64>>()
  for at, batch in take batches {
    invariant are_expansions(
      echelon.model,
      pivots,
      rows,
      redundant[..min(at * batch_size, redundant.size)],
    )

    prove at * batch_size < redundant.size
    prove are_expansions(
      echelon.model,
      pivots,
      batch,
      redundant[at * batch_size..min(at * batch_size + batch_size, redundant.size)],
    )
    rows.append(batch)
  }

  rows
}

fn expand_batch(echelon: Echelon, batch: [Size], pivots: [Size]) -> List<List<u64>> {
  proved require are_redundant(echelon.model, batch)
    and every pivot in pivots { pivot < echelon.model.width() }
  claim are_expansions(echelon.model, pivots, result, batch)

  strips = echelon.expand_all(batch)
  rows = reorder.columns(strips, batch.size, pivots)
  prove every at, row in rows { is_expansion(echelon.model, pivots, row, batch[at]) } by {
    reordered_is_expansion(echelon.model, pivots, strips, batch, at, row)
  }

  rows
}

// Returns the solution that turns these lamps off, or none if no presses do.
pub fn Solver.solve(self, lit: [u64]) -> Solution? {
  proved require lit.size == @model().words

  var terms = lit.list()
  if @echelon.reduce(edit terms) is not none { return none }

  @echelon.expand(
    edit terms,
    proof_only(answers.reduced_before(@model(), answers.unpacked(lit), @model().words)),
  )
  var by_rank = bits.zeros(@pivots.size)
  for word, edit presses in by_rank[..@pivots.size.ceil_div(64)] {
    for bit, lamp in @pivots.chunk_up_to(word, 64) {
      presses |= u64(Int(bits.has(terms, lamp))) << bit
    }
  }

  Solution.of(by_rank)
}

pub fn Solver.is_solvable(self, take lit: List<u64>) -> Bool {
  proved require lit.size == @model().words

  if @parity_sets.any(set => bits.count_shared(set.members, lit) % 2 == 1) { return false }
  if @has_all_parity_sets { return true }

  var terms = lit
  @echelon.reduce(edit terms) is none
}

// For a position that can't be solved, returns some lamps of which an odd number are lit, though
// every switch flips an even number. They're in ascending order.
pub fn Solver.stuck_lamps(self, lit: [u64]) -> List<Int> {
  proved require lit.size == @model().words

  var terms = lit.list()
  leftover = @echelon.reduce(edit terms) else panic("the position can be solved")
  bits.numbers_in(@echelon.parity_set(leftover))
}

// Changes a position's solution into that of the position after a press. Solutions add up as
// positions do, so this gives what `solve` would.
pub inline fn Solver.follow_press(self, edit solution: Solution, switch: Size) {
  match @effects[switch] {
    :essential(rank) => solution.toggle(rank)
    :redundant(equivalent) => solution.toggle_all(equivalent)
  }
}
