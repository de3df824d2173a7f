// Answers questions about a board from its equations, which are eliminated only once.
//
// A solution uses only essential switches, so it's a row with a bit for each of those. A switch's
// *rank* is its bit in that row, which is how many essential switches come before it.

import parallel
import ./answers
import ./bits
import ./echelon { Echelon }
import ./elimination
import ./model { Model }
import ./reorder
import ./shortcuts { Shortcuts }
import ./solution { Solution }
import ./wires { Wires }

// What a press does to a solution. A redundant switch has the essential ones that do the same.
type Effect = essential(rank: Size) | redundant(List<u64>)

// Each parity set catches about half of the impossible positions that the others miss, and takes
// one pass over the equations to find.
const most_parity_sets = 8

pub type Solver {
  echelon: Echelon,

  // The essential switches in ascending order, and the lamp that's the pivot of each.
  pub readonly essential: List<Size>,
  pivots: List<Size>,

  // One for each switch.
  effects: List<Effect>,
  pub readonly shortcuts: Shortcuts,

  // Sets of lamps of which every switch flips an even number, for the first lamps that aren't
  // pivots. If there's one for every such lamp, they alone tell which positions can be solved.
  parity_sets: List<List<u64>>,
}

pub spec fn Solver.model(self) -> Model { @echelon.model }

// `wiring` has the lamps that each switch flips.
pub fn Solver.new(lamp_count: Size, wiring: [Wires]) -> Solver {
  proved require wires.are_on_board(wiring, lamp_count)
  claim result.model().lamp_count == lamp_count and identical(result.model().wiring, wiring)

  echelon = elimination.eliminate(lamp_count, wiring)
  pivot_of = pivots_by_switch(echelon, wiring.size)

  var essential = List<Size>(), pivots = List<Size>(), redundant = List<Size>()
  var effects = List<Effect>()
  essential.reserve(wiring.size)
  pivots.reserve(wiring.size)
  effects.reserve(wiring.size)
  for switch, pivot in pivot_of {
    invariant every each in redundant { each < switch and not echelon.model.is_solved(each) }

    effects.push(:essential(essential.size))  // If it's redundant, this is replaced below.
    if pivot is some(lamp) {
      essential.push(switch)
      pivots.push(lamp)
    } else {
      redundant.push(switch)
    }
  }

  (rows, parity_sets) = parallel.both_complete(
    () => equivalents(echelon, redundant, pivots),
    () => first_parity_sets(echelon, lamp_count),
  )

  shortcuts = Shortcuts.among(rows)
  for at, row in take rows { effects[redundant[at]] = :redundant(row) }

  Solver { echelon, essential, pivots, effects, shortcuts, parity_sets }
}

fn pivots_by_switch(echelon: Echelon, switch_count: Size) -> List<Size?> {
  proved require switch_count == echelon.model.wiring.size
  claim result.size == switch_count
    and every switch, pivot in result { (pivot else -1) == echelon.model.pivot_of(switch) }

  var pivot_of = List<Size?>.filled(switch_count, none)
  lamps = bits.numbers_in(echelon.pivot_lamps)
  for done, lamp in lamps {
    invariant every switch, pivot in pivot_of {
      (pivot else -1)
        == if lamps[..done].has(echelon.model.pivot_of(switch)) {
          echelon.model.pivot_of(switch)
        } else {
          -1
        }
    }

    pivot_of[echelon.pivot_switches[lamp]] = lamp
  }

  pivot_of
}

fn first_parity_sets(echelon: Echelon, lamp_count: Size) -> List<List<u64>> {
  var lamps = List<Size>()
  for lamp in 0..lamp_count {
    if lamps.size == most_parity_sets { break }
    if not bits.has(echelon.pivot_lamps, lamp) { lamps.push(lamp) }
  }

  parallel.map(lamps, lamp => echelon.parity_set(lamp))
}

// Returns the essential switches that do the same as each redundant one.
fn equivalents(echelon: Echelon, redundant: [Size], pivots: [Size]) -> List<List<u64>> {
  proved require every switch in redundant {
    switch < echelon.model.wiring.size and not echelon.model.is_solved(switch)
  }

  // A batch shares its tables, so it should be large, but there should be enough to go round.
  batch_size = redundant.size.ceil_div(4).round_up(64).clamp(64, 1024)
  batches = parallel.map(redundant.chunks(batch_size).list(), batch => {
    reorder.columns(echelon.expand_all(batch), batch.size, pivots)
  })

  var rows = List<List<u64>>()
  for batch in take batches { rows.append(batch) }

  rows
}

// Returns the solution that turns these lamps off, or none if no presses do.
pub fn Solver.solve(self, lit: [u64]) -> Solution? {
  proved require lit.size == @model().words

  var terms = lit.list()
  if @echelon.reduce(edit terms) is not none { return none }

  @echelon.expand(
    edit terms,
    proof_only(answers.reduced_before(@model(), answers.unpacked(lit), @model().words)),
  )
  var by_rank = bits.zeros(@pivots.size)
  for word, edit presses in by_rank[..@pivots.size.ceil_div(64)] {
    for bit, lamp in @pivots.chunk_up_to(word, 64) {
      presses |= u64(Int(bits.has(terms, lamp))) << bit
    }
  }

  Solution.of(by_rank)
}

pub fn Solver.is_solvable(self, take lit: List<u64>) -> Bool {
  proved require lit.size == @model().words

  if @parity_sets.any(set => bits.count_shared(set, lit) % 2 == 1) { return false }
  if @parity_sets.size == @echelon.pivot_switches.size - @pivots.size { return true }

  var terms = lit
  @echelon.reduce(edit terms) is none
}

// For a position that can't be solved, returns some lamps of which an odd number are lit, though
// every switch flips an even number. They're in ascending order.
pub fn Solver.stuck_lamps(self, lit: [u64]) -> List<Int> {
  proved require lit.size == @model().words

  var terms = lit.list()
  leftover = @echelon.reduce(edit terms) else panic("the position can be solved")
  bits.numbers_in(@echelon.parity_set(leftover))
}

// Changes a position's solution into that of the position after a press. Solutions add up as
// positions do, so this gives what `solve` would.
pub inline fn Solver.follow_press(self, edit solution: Solution, switch: Size) {
  match @effects[switch] {
    :essential(rank) => solution.toggle(rank)
    :redundant(equivalent) => solution.toggle_all(equivalent)
  }
}
