// The way home that a game remembers, so that its next route is never longer than its last.
//
// A *way* is a list of presses that turn the lamps off. Its redundant switches decide the rest of
// it, so it's kept as a row of *marks*, with a bit for each switch, in which only those count.
//
// A press adds its switch to the way or strikes it off, and a route replaces the way. The wand
// leaves the marks alone, unless it brings back a position that it left since the last press.

import ./algebra/bits
import ./algebra/hints { Hints }
import ./algebra/routes
import ./algebra/solver { Solver, are_presses }
import ./algebra/wires { is_pressed, is_redundant, turns_off }

internal type WayHome {
  internal readonly marks: List<u64>,

  // The positions that the wand has left since the last press. A stack wouldn't do, since setting a
  // lamp back can itself be taken back.
  internal readonly visits: Map<List<u64>, Visit> = Map(),

  // This goes up whenever the way is replaced. It's only ever compared with a visit's, to tell
  // whether a route came between two uses of the wand.
  internal readonly revision: Int = 0,
}

// What those fields were when the wand left a position.
internal data Visit { marks: List<u64>, revision: Int }

// With no redundant switch marked, the way is the hints.
internal fn WayHome.by_hints(switch_count: Size) -> WayHome {
  WayHome { marks: bits.zeros(switch_count) }
}

// Returns the way's presses, in ascending order.
internal fn WayHome.presses(
  self,
  solver: Solver,
  lit: ProofOnly<[u64]>,
  hints: Hints,
) -> List<Int> {
  proved require @fits(solver) and solver.solves(hints.presses, lit)

  marked_way(@marks, solver, lit, hints)
}

// Takes a new way, in which two presses of a switch cancel.
internal fn WayHome.replace(edit self, way: [Int], switch_count: Size) {
  proved require every switch in way { 0 <= switch < switch_count }

  @marks = routes.without_pairs(way, switch_count)
  @revision += 1
}

internal inline fn WayHome.follow_press(edit self, solver: Solver, switch: Size) {
  if not @visits.is_empty() { @visits = Map() }
  if solver.is_redundant(switch) { bits.flip(edit @marks, switch) }
}

// The wand is about to leave this position. Without redundant switches, a position has only one way
// home, so there's nothing to keep.
internal fn WayHome.leave(edit self, solver: Solver, lit: [u64]) {
  if solver.has_redundant() { @visits[lit] = Visit { marks: @marks, revision: @revision } }
}

// The wand has arrived at this position. If it left it earlier, the way goes back to what it was
// then, unless a route has come in between, and the way that it gives is shorter.
internal fn WayHome.arrive(edit self, solver: Solver, lit: [u64], hints: Hints) {
  proved require @fits(solver) and solver.solves(hints.presses, lit)
  claim never panics
  claim @fits(solver) and identical(self, WayHome { ..old self, marks: @marks })
  claim @visits.has(lit) or @marks == old @marks
  claim if @visits.get(lit) is some(visit) and visit.revision == @revision { @marks == visit.marks }
  claim every earlier: [Int] {
    if @visits.get(lit) is some(visit) and is_marked_way(visit.marks, solver, lit, earlier) {
      any way: [Int] {
        way.size <= earlier.size and is_marked_way(@marks, solver, lit, way)
      }
    }
  }

  visit = @visits.get(lit) else return
  if visit.revision == @revision
      or marked_way(visit.marks, solver, proof_only(lit), hints).size
        <= marked_way(@marks, solver, proof_only(lit), hints).size {
    @marks = visit.marks
  }
}

// Returns the way that has the marked redundant switches, in ascending order.
fn marked_way(marks: [u64], solver: Solver, lit: ProofOnly<[u64]>, hints: Hints) -> List<Int> {
  proved require are_presses(marks, solver.wiring().size) and solver.solves(hints.presses, lit)
  claim never panics
  claim is_marked_way(marks, solver, lit, result) and bits.is_ascending(result)
  claim every other: [Int] {
    if is_marked_way(marks, solver, lit, other) { result.size <= other.size }
  }

  row = completed(marks, solver, hints)
  way = bits.numbers_in(row)
  proof routes.list_is_like_row(solver, hints, row, way)
  prove every other: [Int] {
    if is_marked_way(marks, solver, lit, other) { routes.length_of(row) <= other.size }
  } by {
    if is_marked_way(marks, solver, lit, other) { routes.is_no_longer(solver, hints, row, other) }
  }

  way
}

// Returns the same with a bit for each switch.
fn completed(marks: [u64], solver: Solver, hints: Hints) -> List<u64> {
  proved require are_presses(hints.presses, solver.essential.size)
    and are_presses(marks, solver.wiring().size)
  claim never panics
  claim routes.does_as(solver, result, hints)
  claim every switch in 0..solver.wiring().size {
    if is_redundant(solver.wiring(), switch) {
      bits.holds(result, switch) == bits.holds(marks, switch)
    }
  }

  marked = bits.numbers_in(marks)
  proof routes.ascending_are_pressed(marked)
  routes.beginning_with(solver, hints, marked)
}

// All of its marks are of this board's switches, and it only has visits if they're needed.
internal spec fn WayHome.fits(self, solver: Solver) -> Bool {
  are_presses(@marks, solver.wiring().size)
    and (@visits.is_empty() or solver.has_redundant())
    and every _, visit in @visits { are_presses(visit.marks, solver.wiring().size) }
}

// These presses turn the lamps off, and their redundant switches are the marked ones.
internal spec fn is_marked_way(marks: [u64], solver: Solver, lit: [u64], way: [Int]) -> Bool {
  turns_off(solver.wiring(), way, lit) and every switch in 0..solver.wiring().size {
    if is_redundant(solver.wiring(), switch) {
      bits.holds(marks, switch) == is_pressed(way, switch)
    }
  }
}

// It can bring this way back, if the wand returns to a position that it has left.
internal spec fn WayHome.keeps(self, solver: Solver, position: List<u64>, way: [Int]) -> Bool {
  if not solver.has_redundant() { return turns_off(solver.wiring(), way, position) }

  @visits.get(position) is some(visit) and is_marked_way(visit.marks, solver, position, way)
}

// The wand left this position with these marks, and no route has been asked for since.
internal spec fn WayHome.has_just_left(self, position: List<u64>, marks: List<u64>) -> Bool {
  @visits.get(position) is some(visit) and visit.marks == marks and visit.revision == @revision
}
