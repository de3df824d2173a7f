// Why trying each set of shortcuts finds a solution that can't be beaten.

part of routes

// The switches of this row are on the board, and flip the same lamps as the hints.
pub spec fn does_as(solver: Solver, row: [u64], hints: Hints) -> Bool {
  are_presses(row, solver.wiring().size) and every lamp: Int {
    row_flips(solver.wiring(), row, lamp)
      == ranks_flip(solver.wiring(), solver.essential, hints.presses, lamp)
  }
}

pub spec fn length_of(row: [u64]) -> Int { bits.count_below(row, row.size * 64) }

// A row's list of switches does the same as the row, and is just as long.
pub proof fn list_is_like_row(solver: Solver, hints: Hints, row: [u64], switches: [Int]) {
  require does_as(solver, row, hints), bits.is_ascending(switches), row.size <= 1 << 56
  require every switch: Int { switches.has(switch) == holds(row, switch) }
  require every switch in switches { holds(row, switch) }
  claim solver.list_does_as(switches, hints) and switches.size == length_of(row)
  claim every switch in switches { 0 <= switch < solver.wiring().size }

  bits.count_shows_repeats(row, switches)
  solver.row_flips_as_listed(row, switches)
}

pub proof fn ascending_are_pressed(switches: [Int]) {
  require bits.is_ascending(switches)
  decreases switches.size
  claim every switch: Int { is_pressed(switches, switch) == switches.has(switch) }

  if switches.size > 0 { ascending_are_pressed(switches[..switches.size - 1]) }
}

// A row is no longer than any list that does the same, with the same redundant switches.
pub proof fn is_no_longer(solver: Solver, hints: Hints, row: [u64], other: [Int]) {
  require does_as(solver, row, hints), solver.list_does_as(other, hints)
  require every switch in 0..solver.wiring().size {
    if wires.is_redundant(solver.wiring(), switch) {
      holds(row, switch) == is_pressed(other, switch)
    }
  }

  claim length_of(row) <= other.size

  solver.redundant_decide_rest(row, other)
  bits.count_is_within(row, other, row.size * 64)
}

proof fn detour_does_nothing(
  solver: Solver,
  hints: Hints,
  solved: Hints,
  before: [u64],
  detour: [u64],
  after: [u64],
) {
  require does_as(solver, before, hints), does_as(solver, detour, solved)
  require bits.is_empty(solved.presses), after.size == before.size
  require every bit: Int {
    holds(after, bit) == (holds(before, bit) != holds(detour, bit))
  }

  wiring = solver.wiring()
  claim does_as(solver, after, hints)

  prove every lamp: Int {
    row_flips(wiring, after, lamp) == row_flips(wiring, before, lamp)
  } by {
    parity.nothing(
      solver.essential.size,
      rank => holds(solved.presses, rank)
        and wires.flips(wiring, parity.item_at(solver.essential, rank), lamp),
    )
    parity.add(
      wiring.size,
      switch => holds(after, switch) and wires.flips(wiring, switch, lamp),
      switch => holds(before, switch) and wires.flips(wiring, switch, lamp),
      switch => holds(detour, switch) and wires.flips(wiring, switch, lamp),
    )
  }
}

// A set has a bit for each shortcut, by its place in the list.
spec fn is_in_set(shortcuts: [Int], set: u64, switch: Int) -> Bool {
  shortcuts.find(switch) is some(at) and has_bit(set, at)
}

// A row's redundant switches are just those of a set.
spec fn has_set(solver: Solver, shortcuts: [Int], row: [u64], set: u64) -> Bool {
  every switch in 0..solver.wiring().size {
    if wires.is_redundant(solver.wiring(), switch) {
      holds(row, switch) == is_in_set(shortcuts, set, switch)
    }
  }
}

spec fn presses_set(solver: Solver, shortcuts: [Int], presses: [Int], set: u64) -> Bool {
  every switch in 0..solver.wiring().size {
    if wires.is_redundant(solver.wiring(), switch) {
      is_pressed(presses, switch) == is_in_set(shortcuts, set, switch)
    }
  }
}

// Every solution with this set of redundant switches is at least this long.
spec fn needs_at_least(
  solver: Solver,
  hints: Hints,
  shortcuts: [Int],
  set: u64,
  length: Int,
) -> Bool {
  every other: [Int] {
    if solver.list_does_as(other, hints) and presses_set(solver, shortcuts, other, set) {
      length <= other.size
    }
  }
}

proof fn set_is_matched(solver: Solver, hints: Hints, shortcuts: [Int], row: [u64], set: u64) {
  require does_as(solver, row, hints), has_set(solver, shortcuts, row, set)
  claim every other: [Int] {
    if solver.list_does_as(other, hints) and presses_set(solver, shortcuts, other, set) {
      length_of(row) <= other.size
    }
  } by {
    if solver.list_does_as(other, hints) and presses_set(solver, shortcuts, other, set) {
      is_no_longer(solver, hints, row, other)
    }
  }
}

spec fn gray(index: Int) -> u64 { u64.wrap(index) ^ (u64.wrap(index) >> 1) }

proof fn gray_flips_one_bit(index: Int, count: Int) {
  require 0 <= count <= 62, 1 <= index < 1 << count
  claim index.trailing_zeros() < count
  claim every at in 0..64 {
    has_bit(gray(index), at) == (has_bit(gray(index - 1), at) != (at == index.trailing_zeros()))
  } by bits
}

// Undoes `gray`.
spec fn index_of(set: u64) -> u64 {
  a = set ^ (set >> 1)
  b = a ^ (a >> 2)
  c = b ^ (b >> 4)
  d = c ^ (c >> 8)
  e = d ^ (d >> 16)
  e ^ (e >> 32)
}

proof fn every_set_has_an_index(set: u64, count: Int) {
  require 0 <= count <= 62, set < 1 << count
  claim index_of(set) < 1 << count and gray(index_of(set)) == set by bits
}

// The set of the first `count` shortcuts that a list presses.
spec fn set_of(shortcuts: [Int], presses: [Int], count: Int) -> u64 {
  if not (0 < count <= 62) { return 0 }
  is_set = is_pressed(presses, parity.item_at(shortcuts, count - 1))
  set_of(shortcuts, presses, count - 1) | (if is_set { u64(1) <<% (count - 1) } else { 0 })
}

proof fn set_has_pressed(shortcuts: [Int], presses: [Int], count: Int) {
  require 0 <= count <= min(shortcuts.size, 62)
  decreases count
  claim set_of(shortcuts, presses, count) < 1 << count
  claim every at in 0..64 {
    has_bit(set_of(shortcuts, presses, count), at)
      == (at < count and is_pressed(presses, shortcuts[at]))
  }

  if count > 0 { set_has_pressed(shortcuts, presses, count - 1) }
}

proof fn no_set_is_missed(solver: Solver, hints: Hints, shortcuts: [Int], length: Int) {
  require solver.are_shortcuts(shortcuts), shortcuts.size <= 62
  require every index in 0..1 << shortcuts.size {
    needs_at_least(solver, hints, shortcuts, gray(index), length)
  }

  claim every other: [Int] {
    if solver.list_does_as(other, hints) { length <= other.size }
  } by {
    if solver.list_does_as(other, hints) {
      useful = solver.made_useful(other)
      set = set_of(shortcuts, useful, shortcuts.size)
      solver.useful_are_enough(other)
      set_has_pressed(shortcuts, useful, shortcuts.size)
      every_set_has_an_index(set, shortcuts.size)
      prove solver.list_does_as(useful, hints) and presses_set(solver, shortcuts, useful, set)
    }
  }
}
