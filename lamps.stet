// Lamp puzzles on any board. Each switch flips some lamps, and the player has to turn them all off.
//
// Lamps and switches are numbered from 0. A position is a list of the lamps that are lit.

pub module

import bitset { BitSet }

// Why a description of a board was refused.
pub type WiringError = unknown_lamp(switch: Int, lamp: Int) | repeated_lamp(switch: Int, lamp: Int)

WiringError is Shown {
  fn text(self) -> Text {
    match self {
      :unknown_lamp(switch, lamp) => "switch {switch} lists lamp {lamp}, which isn't on the board"
      :repeated_lamp(switch, lamp) => "switch {switch} lists lamp {lamp} twice"
    }
  }
}

// Which switches flip which lamps.
pub type Board { pub readonly lamp_count: Size, wiring: List<BitSet> }

// Makes a board with a switch for each item of `switches`, which lists the lamps that it flips.
pub fn Board.new(lamp_count: Size, switches: [List<Int>]) -> Board fails WiringError {
  var wiring = List<BitSet>()
  for switch, lamps in switches { wiring.push(wire(switch, lamps, lamp_count)) }

  Board { lamp_count, wiring }
}

fn wire(switch: Int, lamps: [Int], lamp_count: Size) -> BitSet fails WiringError {
  var flipped = BitSet.new()
  for lamp in lamps {
    if not (0 <= lamp < lamp_count) { fail :unknown_lamp(switch, lamp) }

    // A repeat could mean one flip or two, and the wrong guess would give wrong hints.
    if not flipped.add(lamp) { fail :repeated_lamp(switch, lamp) }
  }

  flipped
}

pub fn Board.switch_count(self) -> Size { @wiring.size }

// Returns the lamps that a switch flips, in ascending order.
pub fn Board.lamps_of(self, switch: Int) -> List<Int> {
  require 0 <= switch < @switch_count()

  numbers_in(@wiring[switch])
}

fn numbers_in(set: BitSet) -> List<Int> { set.list().map(number => Int(number)) }
