// The lamps that each switch flips.

import parallel
import ./bits { Line, line_bits, line_words }
import ./parity { odd }

// A board's switches, none of which has a lamp twice or one that isn't there.
pub type Wiring { pub readonly lamp_count: Size, pub readonly switches: List<Wires> }
  claim are_on_board(@switches, @lamp_count)
    and every wires in @switches { wires.fits(@lamp_count) }

// The first switch whose lamps were refused.
pub data Miswired { switch: Size }

// Reading less wiring than this is quicker than waking other cores to help.
const least_lamps_to_share = 10_000

pub fn Wiring.of(lamp_count: Size, lists: [List<Int>]) -> Wiring fails Miswired {
  claim succeeds == every lamps in lists { is_wirable(lamps, lamp_count) }
  claim if succeeds {
    result.lamp_count == lamp_count and result.switches.size == lists.size
  }

  claim if succeeds {
    every switch, lamps in lists {
      every lamp: Int { flips(result.switches, switch, lamp) == lamps.has(lamp) }
    }
  }

  accepted = if lists.sum(lamps => lamps.size + 1) < least_lamps_to_share {
    lists.map(lamps => Wires.of(lamps, lamp_count))
  } else {
    parallel.map(lists, lamps => Wires.of(lamps, lamp_count))
  }

  var switches = List<Wires>()
  switches.reserve_exact(lists.size)
  for switch, wires in take accepted { switches.push(wires else fail Miswired { switch }) }

  Wiring { lamp_count, switches }
}

// With its count and its tag, a list of this many takes 32 bytes.
const most_listed = 6

type ListSize = u8 where it <= most_listed

// A few lamps are listed, so that a press touches only those. More take a row of bits.
pub type Wires = listed(count: ListSize, lamps: [u32; most_listed]) | packed(List<u64>)

// Returns none if a lamp is repeated, or isn't below `lamp_count`.
pub fn Wires.of(lamps: [Int], lamp_count: Size) -> Wires? {
  claim (result is not none) == is_wirable(lamps, lamp_count)
  claim if result is some(wires) { wires.fits(lamp_count) }
  claim if result is some(wires) {
    every lamp: Int { wires.has(lamp) == lamps.has(lamp) }
  }

  if lamps.size > most_listed or lamp_count > u32.max_value() {
    row = try bits.row_of(lamps, lamp_count)
    proof bits.count_shows_repeats(row, lamps)
    return if bits.count(row) == lamps.size { :packed(row) } else { none }
  }

  var listed = [u32(0); most_listed]
  for at, lamp in lamps {
    if not (0 <= lamp < lamp_count) or lamps[..at].has(lamp) { return none }
    listed[at] = u32(lamp)
  }

  :listed(u8(lamps.size), listed)
}

// Flips these lamps in a row that has a bit for each of the board's.
pub inline fn Wires.flip_in(self, edit row: [u64]) {
  claim every lamp: Int {
    bits.holds(row, lamp) == (bits.holds(old row, lamp) != @has(lamp))
  }

  match self {
    :listed(count, lamps) => for at in 0..count { bits.flip(edit row, lamps[at]) }
    :packed(flipped) => bits.xor_into(edit row, flipped)
  }
}

// Does the same in just one line of such a row.
pub inline fn Wires.flip_in_line(self, edit line: Line, at: Size) {
  claim every bit in 0..line_bits {
    bits.holds(line, bit) == (bits.holds(old line, bit) != @has(at * line_bits + bit))
  }

  match self {
    :listed(count, lamps) => for done, lamp in lamps[..count] {
      invariant every bit in 0..line_bits {
        bits.holds(line, bit)
          == (bits.holds(old line, bit)
            != (lamps[..done].count(listed => listed == at * line_bits + bit) % 2 == 1))
      }

      if lamp / line_bits == at { bits.flip(edit line, lamp % line_bits) }
    }
    :packed(flipped) => bits.xor_line(edit line, bits.line_at(flipped, at))
  }
}

// Asks for the memory that `flip_in` will read.
pub inline fn Wires.prefetch(self) {
  if self is :packed(flipped) {
    for at in 0..flipped.size by line_words { flipped.prefetch(at) }
  }
}

// Returns the lamps in ascending order.
pub fn Wires.lamps(self) -> List<Int> {
  match self {
    :listed(count, lamps) => lamps[..count].map(lamp => Int(lamp)).sorted()
    :packed(flipped) => bits.numbers_in(flipped)
  }
}

pub spec fn flips(wiring: [Wires], switch: Int, lamp: Int) -> Bool {
  0 <= switch < wiring.size and wiring[switch].has(lamp)
}

pub spec fn times_flipped(wiring: [Wires], presses: [Int], lamp: Int) -> Int {
  presses.count(switch => flips(wiring, switch, lamp))
}

// Whether a switch is still pressed, once its repeats have canceled.
pub spec fn is_pressed(presses: [Int], switch: Int) -> Bool { presses.count_of(switch) % 2 == 1 }

// Whether the switches of a row, which has a bit for each, flip a lamp between them.
pub spec fn row_flips(wiring: [Wires], row: [u64], lamp: Int) -> Bool {
  opaque

  odd(wiring.size, switch => bits.holds(row, switch) and flips(wiring, switch, lamp))
}

// These presses flip each lit lamp an odd number of times, and each other lamp an even number.
pub spec fn turns_off(wiring: [Wires], presses: [Int], lit: [u64]) -> Bool {
  (every switch in presses { 0 <= switch < wiring.size }) and every lamp: Int {
    bits.holds(lit, lamp) == (times_flipped(wiring, presses, lamp) % 2 == 1)
  }
}

pub spec fn can_turn_off(wiring: [Wires], lit: [u64]) -> Bool {
  any presses: [Int] { turns_off(wiring, presses, lit) }
}

// These presses are all of earlier switches, and do just what this one does.
pub spec fn stand_in_for(wiring: [Wires], presses: [Int], switch: Int) -> Bool {
  (every earlier in presses { 0 <= earlier < switch }) and every lamp: Int {
    flips(wiring, switch, lamp) == (times_flipped(wiring, presses, lamp) % 2 == 1)
  }
}

pub spec fn is_redundant(wiring: [Wires], switch: Int) -> Bool {
  any presses: [Int] { stand_in_for(wiring, presses, switch) }
}

// The textbook's answer, which is in order and has no redundant switch.
pub spec fn is_plain_solution(wiring: [Wires], presses: [Int], lit: [u64]) -> Bool {
  turns_off(wiring, presses, lit)
    and bits.is_ascending(presses)
    and every switch in presses { not is_redundant(wiring, switch) }
}

pub spec fn are_on_board(wiring: [Wires], lamp_count: Int) -> Bool {
  every switch in 0..wiring.size {
    every lamp: Int {
      if flips(wiring, switch, lamp) { 0 <= lamp < lamp_count }
    }
  }
}

pub spec fn is_wirable(lamps: [Int], lamp_count: Int) -> Bool {
  every at, lamp in lamps { 0 <= lamp < lamp_count and not lamps[..at].has(lamp) }
}

// Flipping these lamps stays within a row for this many, and flips none twice.
pub spec fn Wires.fits(self, lamp_count: Int) -> Bool {
  match self {
    :listed(count, lamps) => every at in 0..count {
      lamps[at] < lamp_count and every earlier in 0..at { lamps[earlier] != lamps[at] }
    }
    :packed(flipped) => flipped.size == bits.words_for(lamp_count)
  }
}

// No lamp is listed twice, but counting spares most proofs from knowing that.
pub spec fn Wires.has(self, lamp: Int) -> Bool {
  match self {
    :listed(count, lamps) => lamps[..count].count(listed => listed == lamp) % 2 == 1
    :packed(flipped) => bits.holds(flipped, lamp)
  }
}
