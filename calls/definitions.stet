// The calls' claims are written in terms of these definitions, which are never compiled.

part of lamps

spec fn is_mistake_in(mistake: WiringError, switches: [List<Int>], lamp_count: Int) -> Bool {
  match mistake {
    :unknown_lamp(switch, lamp) =>
      switches.get(switch) is some(lamps) and lamps.has(lamp) and not (0 <= lamp < lamp_count)
    :repeated_lamp(switch, lamp) => switches.get(switch) is some(lamps) and lamps.count_of(lamp) > 1
  }
}

spec fn Board.flips(self, switch: Int, lamp: Int) -> Bool {
  wires.flips(@wiring.switches, switch, lamp)
}

spec fn Board.has_lamps(self, lamps: [Int]) -> Bool {
  every lamp in lamps { 0 <= lamp < @lamp_count }
}

spec fn Board.is_unknown_in(self, lamp: Int, lit: [Int]) -> Bool {
  lit.has(lamp) and not (0 <= lamp < @lamp_count)
}

spec fn Board.times_flipped(self, lamp: Int, presses: [Int]) -> Int {
  wires.times_flipped(@wiring.switches, presses, lamp)
}

// These presses flip each lit lamp an odd number of times, and each other lamp an even number.
spec fn Board.turns_off(self, presses: [Int], lit: [Int]) -> Bool {
  (every switch in presses { 0 <= switch < @wiring.switches.size })
    and every lamp: Int { lit.has(lamp) == (@times_flipped(lamp, presses) % 2 == 1) }
}

spec fn Board.is_plain_solution(self, presses: [Int], lit: [Int]) -> Bool {
  @turns_off(presses, lit)
    and bits.is_ascending(presses)
    and every switch in presses { not wires.is_redundant(@wiring.switches, switch) }
}

spec fn Board.can_turn_off(self, lit: [Int]) -> Bool {
  any presses: [Int] { @turns_off(presses, lit) }
}

// An odd number of these lamps are lit, though every switch flips an even number of them.
spec fn Board.are_stuck(self, lamps: [Int], lit: [Int]) -> Bool {
  bits.is_ascending(lamps)
    and lamps.count(lamp => lit.has(lamp)) % 2 == 1
    and every switch in 0..@wiring.switches.size {
      lamps.count(lamp => @flips(switch, lamp)) % 2 == 0
    }
}

spec fn Game.is_solved_by(self, presses: [Int]) -> Bool {
  turns_off(@board.wiring.switches, presses, @lit)
}

// No fewer presses turn the lamps off.
spec fn Game.needs_at_least(self, count: Int) -> Bool {
  every presses: [Int] {
    if @is_solved_by(presses) { count <= presses.size }
  }
}

// These presses are the way home that the game has in mind, in any order and perhaps with repeats.
pub spec fn Game.remembers(self, way: [Int]) -> Bool {
  is_marked_way(@way_home.marks, @board.solver, @lit, way)
}

pub spec fn Game.position(self) -> List<u64> { @lit }

// The game has this way home in mind, for its own position or one that the wand has left.
pub spec fn Game.knows(self, position: List<u64>, way: [Int]) -> Bool {
  if position == @lit { @remembers(way) } else { @way_home.keeps(@board.solver, position, way) }
}

// For every way that the earlier game knew, this one knows one that's no longer.
spec fn Game.knows_as_much_as(self, earlier: Game) -> Bool {
  every position: List<u64> {
    every known: [Int] {
      if earlier.knows(position, known) {
        any way: [Int] { way.size <= known.size and @knows(position, way) }
      }
    }
  }
}

// The games differ only in what they know of other positions.
pub spec fn Game.is_like(self, other: Game) -> Bool {
  identical(self, Game { ..other, way_home: @way_home })
    and @way_home.marks == other.way_home.marks
    and @way_home.revision == other.way_home.revision
}

spec fn Game.remembers_hints(self) -> Bool {
  every plain: [Int] {
    if wires.is_plain_solution(@board.wiring.switches, plain, @lit) { @remembers(plain) }
  }
}

spec fn Game.are_lamps_off(self) -> Bool {
  every lamp: Int { not bits.holds(@lit, lamp) }
}

// On one board, a game's lamps decide its position and its hints.
internal proof fn Game.is_told_by_lamps(self, other: Game) {
  require identical(@board, other.board)
  require every lamp: Int { bits.holds(@lit, lamp) == bits.holds(other.lit, lamp) }
  claim @lit == other.lit and identical(@hints, other.hints)

  bits.same_bits_are_equal(@lit, other.lit)
  @board.solver.has_one_set_of_hints(@hints.presses, other.hints.presses, @lit)
}
