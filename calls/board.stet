// Making a board, and asking about it and its positions.

part of lamps

// Which switches flip which lamps. A board never changes, and its copies share their memory.
pub type Board { pub readonly lamp_count: Size, wiring: Frozen<Wiring>, solver: Frozen<Solver> }
  claim @wiring.lamp_count == @lamp_count
  claim @solver.model().lamp_count == @lamp_count
    and identical(@solver.model().wiring, @wiring.switches)

// Makes a board with a switch for each item of `switches`, which lists the lamps that it flips.
// This does all of the elimination, so keep the board for as many puzzles as you like.
pub fn Board.new(lamp_count: Size, switches: [List<Int>]) -> Board fails WiringError {
  claim succeeds == every lamps in switches { is_wirable(lamps, lamp_count) }
  claim if fails mistake { is_mistake_in(mistake, switches, lamp_count) }
  claim if succeeds {
    result.lamp_count == lamp_count and result.switch_count() == switches.size
  }

  claim if succeeds {
    every switch, lamps in switches {
      every lamp: Int { result.flips(switch, lamp) == lamps.has(lamp) }
    }
  }

  wiring = Wiring.of(lamp_count, switches) catch Miswired { switch } {
    fail first_mistake(switch, switches[switch], lamp_count)
  }

  solver = Solver.new(wiring)
  Board { lamp_count, wiring: Frozen.of(wiring), solver: Frozen.of(solver) }
}

pub fn Board.switch_count(self) -> Size { @wiring.switches.size }

// Returns the lamps that a switch flips, in ascending order.
pub fn Board.lamps_of(self, switch: Int) -> List<Int> {
  require 0 <= switch < @switch_count()
  claim never panics
  claim terminates
  claim every lamp: Int { result.has(lamp) == @flips(switch, lamp) }

  @wiring.switches[switch].lamps()
}

// Returns switches that turn these lamps off, in ascending order, or none if that's impossible.
// They can be pressed in any order.
pub fn Board.solve(self, lit: [Int]) -> List<Int>? fails UnknownLamp {
  claim never panics
  claim terminates
  claim succeeds == @has_lamps(lit)
  claim if fails UnknownLamp { lamp } { @is_unknown_in(lamp, lit) }
  claim if succeeds { (result is not none) == @can_turn_off(lit) }
  claim if succeeds and result is some(presses) { @turns_off(presses, lit) }

  // It's the textbook's answer, and there's no other like it.
  claim if succeeds and result is some(presses) {
    every other: [Int] { @is_plain_solution(other, lit) == (other == presses) }
  }

  position = @position(lit)
  presses = @solver.switches_of(try @solver.solve(position))
  prove every other: [Int] {
    if @is_plain_solution(other, lit) { other == presses }
  } by {
    if @is_plain_solution(other, lit) { @solver.has_one_plain_solution(other, presses, position) }
  }

  presses
}

pub fn Board.is_solvable(self, lit: [Int]) -> Bool fails UnknownLamp {
  claim never panics
  claim terminates
  claim succeeds == @has_lamps(lit)
  claim if fails UnknownLamp { lamp } { @is_unknown_in(lamp, lit) }
  claim if succeeds { result == @can_turn_off(lit) }

  @solver.is_solvable(@position(lit))
}

// Returns the most hints that any position needs. It's the number of switches, less those whose
// effect earlier switches can produce.
pub fn Board.max_presses(self) -> Size {
  claim never panics
  claim terminates
  claim result == range_list(0, @switch_count())
    .count(switch => not wires.is_redundant(@wiring.switches, switch))
  claim (result == 0) == every switch in 0..@switch_count() {
    every lamp: Int { not @flips(switch, lamp) }
  }

  proof @solver.has_essential_if_wired()
  proof @solver.count_of_essential()
  @solver.essential.size
}

fn first_mistake(switch: Int, lamps: [Int], lamp_count: Size) -> WiringError {
  claim match result {
    :unknown_lamp(own, lamp) => own == switch and lamps.has(lamp) and not (0 <= lamp < lamp_count)
    :repeated_lamp(own, lamp) => own == switch and lamps.count_of(lamp) > 1
  }

  var seen = Set<Int>()
  for at, lamp in lamps {
    invariant every earlier in seen { lamps[..at].count_of(earlier) > 0 }

    if not (0 <= lamp < lamp_count) { return :unknown_lamp(switch, lamp) }

    // A repeat could mean one flip or two, and the wrong guess would give wrong hints.
    if not seen.add(lamp) { return :repeated_lamp(switch, lamp) }
  }

  panic("wiring with no mistake was refused")
}

fn Board.position(self, lit: [Int]) -> List<u64> fails UnknownLamp {
  claim succeeds == @has_lamps(lit)
  claim if fails UnknownLamp { lamp } { @is_unknown_in(lamp, lit) }
  claim if succeeds {
    @solver.is_position(result) and can_turn_off(@wiring.switches, result) == @can_turn_off(lit)
  }

  claim if succeeds {
    every lamp: Int { bits.holds(result, lamp) == lit.has(lamp) }
  }

  bits.row_of(lit, @lamp_count) else {
    lamp = lit.first_where(lamp => not (0 <= lamp < @lamp_count)) else panic("all are on the board")
    fail UnknownLamp { lamp }
  }
}
