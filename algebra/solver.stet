// Answers questions about a board from its equations, which are eliminated only once.
//
// Hints use only essential switches, so they're a row with a bit for each of those. A switch's
// *rank* is its bit in that row, which is how many essential switches come before it.
//
// No `pub` function in this folder has a `proved require`, since every game's release would then
// have to prove the whole elimination again. Those that need one are `internal`.

part proofs/solver, proofs/verdicts, proofs/choice, proofs/redundant, proofs/addresses

import parallel
import ./answers { unpacked }
import ./bits { Line, holds }
import ./distances { Address, Distances, address_of }
import ./echelon { Echelon }
import ./elimination
import ./hints { Effect, Hints }
import ./model { Model }
import ./parity { bit_of, item_at, odd }
import ./reorder
import ./shortcuts { Shortcuts, is_compound, is_compound_of, is_shortcut }
import ./wires { Wires, Wiring }

// Each parity set catches about half of the impossible positions that the others miss, and takes
// one pass over the equations to find.
const most_parity_sets = 8

// Some lamps of which every switch flips an even number. All but `lamp` are pivots.
data ParitySet { lamp: Size, members: List<u64> }

pub type Solver {
  echelon: Echelon,

  // The essential switches in ascending order, and the lamp that's the pivot of each.
  pub readonly essential: List<Size>,
  pivots: List<Size>,

  // One for each switch.
  effects: List<Effect>,
  pub readonly shortcuts: Shortcuts,

  // Only a board with few essential switches, and more shortcuts than that, has these.
  pub readonly distances: Distances?,

  // These are for the first lamps that aren't pivots. If there's one for every such lamp, they
  // alone tell which positions can be solved.
  parity_sets: List<ParitySet>,
  has_all_parity_sets: Bool,
}
  claim wires.are_on_board(@echelon.model.wiring, @echelon.model.lamp_count)
  claim are_ranks(@echelon.model, @essential, @pivots, @echelon.model.wiring.size)
  claim @effects.size == @echelon.model.wiring.size
    and every switch, effect in @effects { is_effect(@echelon.model, @essential, effect, switch) }
  claim @shortcuts.are_first_of(@effects)
  claim if @distances is some(known) { are_jumps(known.all_jumps(), @effects, @essential.size) }
  claim are_parity_sets(@echelon.model, @parity_sets)
  claim if @has_all_parity_sets { cover_all_lamps(@echelon.model, @parity_sets) }

pub spec fn Solver.model(self) -> Model { @echelon.model }

pub spec fn Solver.wiring(self) -> [Wires] { @echelon.model.wiring }

// A row with a bit for each lamp of the board.
pub spec fn Solver.is_position(self, lit: [u64]) -> Bool {
  lit.size == @echelon.model.words and every lamp: Int {
    if holds(lit, lamp) { lamp < @echelon.model.lamp_count }
  }
}

// The essential switches of these ranks turn these lamps off.
pub spec fn Solver.solves(self, presses: [u64], lit: [u64]) -> Bool {
  are_presses(presses, @essential.size) and every lamp: Int {
    holds(lit, lamp) == ranks_flip(@wiring(), @essential, presses, lamp)
  }
}

// A row with a bit for each of this many essential switches.
pub spec fn are_presses(presses: [u64], count: Int) -> Bool {
  presses.size == bits.words_for(count) and every rank: Int {
    if holds(presses, rank) { rank < count }
  }
}

// Whether the switches of these ranks flip a lamp, between them.
pub spec fn ranks_flip(wiring: [Wires], essential: [Size], presses: [u64], lamp: Int) -> Bool {
  opaque

  odd(
    essential.size,
    rank => holds(presses, rank) and wires.flips(wiring, item_at(essential, rank), lamp),
  )
}

pub fn Solver.new(board: Wiring) -> Solver {
  claim result.model().lamp_count == board.lamp_count
    and identical(result.model().wiring, board.switches)

  lamp_count = board.lamp_count
  wiring = board.switches[..]
  echelon = elimination.eliminate(lamp_count, wiring)
  pivot_of = pivots_by_switch(echelon, wiring.size)

  var essential = List<Size>(), pivots = List<Size>(), redundant = List<Size>()
  var effects = List<Effect>()
  essential.reserve(wiring.size)
  pivots.reserve(wiring.size)
  effects.reserve(wiring.size)
  for switch, pivot in pivot_of {
    invariant are_ranks(echelon.model, essential, pivots, switch) and effects.size == switch

    effects.push(:essential(essential.size))  // If it's redundant, this is replaced below.
    if pivot is some(lamp) {
      essential.push(switch)
      pivots.push(lamp)
    } else {
      redundant.push(switch)
    }
  }

  (rows, (parity_sets, has_all_parity_sets)) = parallel.both_complete(
    () => equivalents(echelon, redundant, pivots),
    () => first_parity_sets(echelon, lamp_count),
  )

  for at, row in take rows {
    invariant every switch, effect in effects {
      if echelon.model.is_solved(switch) or redundant[..at].has(switch) {
        is_effect(echelon.model, essential, effect, switch)
      } else {
        redundant.has(switch)
      }
    }

    proof expansion_is_equivalent(echelon.model, essential, pivots, row, redundant[at])
    effects[redundant[at]] = :redundant(row)
  }

  shortcuts = Shortcuts.among(effects)
  Solver {
    echelon,
    essential,
    pivots,
    distances: distances_if_needed(essential.size, effects, shortcuts),
    effects,
    shortcuts,
    parity_sets,
    has_all_parity_sets,
  }
}

fn distances_if_needed(count: Size, effects: [Effect], shortcuts: Shortcuts) -> Distances? {
  claim if result is some(known) { are_jumps(known.all_jumps(), effects, count) }

  if not (1 <= count <= distances.most_essential) or shortcuts.are_within(count) { return none }

  jumps = effects.map(effect => match effect {
    :essential(rank) => Address(1) << rank
    :redundant(equivalent) => address_of(equivalent)
  })

  Distances.new(count, jumps)
}

fn pivots_by_switch(echelon: Echelon, switch_count: Size) -> List<Size?> {
  proved require switch_count == echelon.model.wiring.size
  claim result.size == switch_count
    and every switch, pivot in result { (pivot else -1) == echelon.model.pivot_of(switch) }

  var pivot_of = List<Size?>.filled(switch_count, none)
  lamps = bits.numbers_in(echelon.pivot_lamps)
  for done, lamp in lamps {
    invariant every switch, pivot in pivot_of {
      (pivot else -1)
        == if lamps[..done].has(echelon.model.pivot_of(switch)) {
          echelon.model.pivot_of(switch)
        } else {
          -1
        }
    }

    pivot_of[echelon.pivot_switches[lamp]] = lamp
  }

  pivot_of
}

// Also says whether those are all that there are.
fn first_parity_sets(echelon: Echelon, lamp_count: Size) -> (List<ParitySet>, Bool) {
  proved require lamp_count == echelon.model.lamp_count
  claim are_parity_sets(echelon.model, result.0)
  claim if result.1 { cover_all_lamps(echelon.model, result.0) }

  var lamps = List<Size>(), are_all = true
  for lamp in 0..lamp_count {
    invariant every each in 0..lamp { echelon.model.is_pivot(each) or lamps.has(each) }

    if bits.has(echelon.pivot_lamps, lamp) { continue }
    if lamps.size == most_parity_sets {
      are_all = false
      break
    }

    lamps.push(lamp)
  }

  sets = parallel.map(lamps, lamp => ParitySet { lamp, members: echelon.parity_set(lamp) })
  (sets, are_all)
}

// Returns the essential switches that do the same as each redundant one.
fn equivalents(echelon: Echelon, redundant: [Size], pivots: [Size]) -> List<List<u64>> {
  proved require are_redundant(echelon.model, redundant)
    and every pivot in pivots { pivot < echelon.model.width() }
  claim are_expansions(echelon.model, pivots, result, redundant)

  // A batch shares its tables, so it should be large, but there should be enough to go round.
  batch_size = redundant.size.ceil_div(4).round_up(64).clamp(64, 1024)
  batches = parallel.filled_by(redundant.size.ceil_div(batch_size), at => {
    expand_batch(echelon, redundant.chunk_up_to(at, batch_size), pivots)
  })

  var rows = List<List<u64>>()
  for at, batch in take batches {
    invariant are_expansions(
      echelon.model,
      pivots,
      rows,
      redundant[..min(at * batch_size, redundant.size)],
    )

    rows.append(batch)
  }

  rows
}

fn expand_batch(echelon: Echelon, batch: [Size], pivots: [Size]) -> List<List<u64>> {
  proved require are_redundant(echelon.model, batch)
    and every pivot in pivots { pivot < echelon.model.width() }
  claim are_expansions(echelon.model, pivots, result, batch)

  reorder.columns(echelon.expand_all(batch), batch.size, pivots)
}

// Returns the hints that turn these lamps off, or none if no presses do.
pub fn Solver.solve(self, lit: [u64]) -> Hints? {
  require lit.size == @echelon.pivot_lamps.size
  claim if @is_position(lit) { (result is not none) == wires.can_turn_off(@wiring(), lit) }
  claim if @is_position(lit) and result is some(hints) { @solves(hints.presses, lit) }

  proof if @is_position(lit) { spanned_is_solvable(self, lit) }
  var terms = lit.list()
  if @echelon.reduce(edit terms) is not none { return none }

  @echelon.expand(edit terms, proof_only(terms_of(@model(), lit)))
  presses = by_rank(terms, @pivots)
  proof if @is_position(lit) { expansion_solves(self, lit, presses) }
  Hints.of(presses)
}

// Takes each pivot's bit from a row that has one for each lamp.
inline fn by_rank(row: [u64], pivots: [Size]) -> List<u64> {
  claim result.size == bits.words_for(pivots.size)
  claim every rank: Int {
    holds(result, rank) == (pivots.get(rank) is some(pivot) and holds(row, pivot))
  }

  var ranks = bits.zeros(pivots.size)
  for at in 0..pivots.size.ceil_div(64) {
    var word: u64 = 0
    for bit, lamp in pivots.chunk_up_to(at, 64) {
      invariant every each in 0..64 {
        has_bit(word, each) == (each < bit and holds(row, pivots[at * 64 + each]))
      }

      word |= u64(Int(bits.has(row, lamp))) << bit
    }

    ranks[at] = word
  }

  ranks
}

// Returns the hints' switches, in ascending order.
pub fn Solver.switches_of(self, hints: Hints) -> List<Int> {
  claim bits.is_ascending(result) and every switch in result {
    0 <= switch < @wiring().size and not wires.is_redundant(@wiring(), switch)
  }

  claim every lamp: Int {
    (wires.times_flipped(@wiring(), result, lamp) % 2 == 1)
      == ranks_flip(@wiring(), @essential, hints.presses, lamp)
  }

  ranks = bits.numbers_in(hints.presses)
  switches = ranks.map(rank => Int(@essential[rank]))
  proof @essential_are_not_redundant()
  proof @listed_ranks_flip(hints.presses, ranks, switches)
  switches
}

pub fn Solver.switch_count(self) -> Size {
  claim result == @wiring().size

  @effects.size
}

pub fn Solver.has_redundant(self) -> Bool {
  claim result or every switch in 0..@wiring().size { not wires.is_redundant(@wiring(), switch) }

  proof @count_of_essential()
  @essential.size < @switch_count()
}

pub inline fn Solver.is_redundant(self, switch: Size) -> Bool {
  claim result == wires.is_redundant(@wiring(), switch)

  proof @essential_are_not_redundant()
  @effects[switch] is :redundant(_)
}

// Counts all of the board's shortcuts, of which `shortcuts` keeps only the first.
pub fn Solver.shortcut_count(self) -> Size { shortcuts.count_among(@effects) }

// Returns the essential switches, the shortcuts and the copies of shortcuts, in ascending order.
pub fn Solver.switches_to_deal(self) -> List<Int> {
  var switches = List<Int>()
  for switch, effect in @effects {
    if effect is :redundant(equivalent) and not is_compound(equivalent) { continue }
    switches.push(switch)
  }

  switches
}

pub fn Solver.is_solvable(self, take lit: List<u64>) -> Bool {
  require lit.size == @echelon.pivot_lamps.size
  claim if @is_position(lit) { result == wires.can_turn_off(@wiring(), lit) }

  proof if @is_position(lit) {
    spanned_is_solvable(self, lit)
    parity_sets_tell(self, lit)
  }

  if @parity_sets.any(set => bits.count_shared(set.members, lit) % 2 == 1) { return false }
  if @has_all_parity_sets { return true }

  var terms = lit
  @echelon.reduce(edit terms) is none
}

// For a position that can't be solved, returns some lamps of which an odd number are lit, though
// every switch flips an even number. They're in ascending order.
pub fn Solver.stuck_lamps(self, lit: [u64]) -> List<Int> {
  require lit.size == @echelon.pivot_lamps.size
  claim bits.is_ascending(result) and result.count(lamp => holds(lit, lamp)) % 2 == 1
  claim every switch in 0..@wiring().size {
    result.count(lamp => wires.flips(@wiring(), switch, lamp)) % 2 == 0
  }

  var terms = lit.list()
  leftover = @echelon.reduce(edit terms) else panic("the position can be solved")
  set = @echelon.parity_set(leftover)
  lamps = bits.numbers_in(set)
  proof parity_set_is_stuck(self, lit, set, leftover, lamps)
  lamps
}

// Changes a position's hints into those of the position after a press. Hints add up as positions
// do, so this gives what `solve` would.
pub inline fn Solver.follow_press(self, edit hints: Hints, switch: Size) {
  claim if are_presses(old hints.presses, @essential.size) {
    are_presses(hints.presses, @essential.size)
  }

  claim every lamp: Int {
    ranks_flip(@wiring(), @essential, hints.presses, lamp)
      == (ranks_flip(@wiring(), @essential, old hints.presses, lamp)
        != wires.flips(@wiring(), switch, lamp))
  }

  claim every rank, own in @essential {
    if own == switch {
      every each: Int {
        holds(hints.presses, each) == (holds(old hints.presses, each) != (each == rank))
      }
    }
  }

  match @effects[switch] {
    :essential(rank) => {
      hints.toggle(rank)
      proof one_rank_adds_its_switch(@wiring(), @essential, old hints.presses, hints.presses, rank)
    }
    :redundant(equivalent) => {
      hints.toggle_all(equivalent)
      proof ranks_add_up(@wiring(), @essential, hints.presses, old hints.presses, equivalent)
    }
  }
}
