// Knows how far every position is from home, on a board with few essential switches.
//
// A position's *address* in the table is the number whose bits are those of its hints. A switch's
// *jump* is the address of the position that it lights, so a press exclusive-ors that in.

part proofs/distances

import masks
import ./bits

// An address has a bit for each essential switch.
pub const most_essential = 16
pub type Address = u16

// The addresses are updated a block at a time. Those of a block differ in their lowest five bits.
const block_bits = 5
const block_size = 1 << block_bits

pub type Distances {
  jumps: List<Address>,

  // For each address, the length of its shortest solutions, and the lowest switch that one of
  // those can have as its last shortcut. That's none if the hints are a shortest solution.
  fewest: List<u8>,
  last_shortcut: List<Size?>,
}
  claim is_table_size(@fewest.size) and entry(@fewest, 0) == 0 and obeys_triangle(@fewest)
  claim are_single_presses(@fewest, @jumps)

// Takes some hints, or the essential switches that a redundant one stands for.
pub fn address_of(presses: [u64]) -> Address { Address(presses[0]) }

// Begins with the hints, and then allows one more switch at a time. A shortest solution either
// presses that once, or is as it was.
pub fn Distances.new(essential_count: Size, take jumps: List<Address>) -> Distances {
  require essential_count <= most_essential
  claim result.all_jumps() == old jumps

  size = 1 << max(essential_count, block_bits)
  var fewest = List.filled_by(size, address => u8(Address(address).count_ones()))
  var last_shortcut = List<Size?>.filled(size, none)
  proof hints_obey_triangle(fewest)
  for switch, jump in jumps {
    // The table can't be beaten by presses of the switches so far.
    invariant obeys_triangle(fewest) and are_single_presses(fewest, jumps[..switch])

    if fewest[jump] > 1 { allow(switch, jump, edit fewest, edit last_shortcut) }
  }

  Distances { jumps, fewest, last_shortcut }
}

simd fn allow(switch: Size, jump: Address, edit fewest: [u8], edit last_shortcut: [Size?]) {
  proved require is_table_size(fewest.size) and jump < fewest.size and obeys_triangle(fewest)
  claim is_allowed_below(fewest, old fewest, jump, fewest.size) and obeys_triangle(fewest)

  for block in 0..fewest.size / block_size {
    helped = helped_in(block, jump, fewest)
    proof helped_as_before(fewest, old fewest, jump, block, helped)
    bits.each_in_word(helped, lane => {
      invariant is_allowed_below(
        fewest,
        old fewest,
        jump,
        block * block_size + min(lane, block_size),
      )

      address = Address(block * block_size + lane)
      proof source_is_as_before(fewest, old fewest, jump, address, address)
      fewest[address] = fewest[address ^ jump] + 1
      last_shortcut[address] = switch
    })
  }

  proof jump_keeps_triangle(fewest, old fewest, jump)
}

// Returns a bit for each address of a block that the jump brings two or more presses nearer home.
inline fn helped_in(block: Size, jump: Address, fewest: [u8]) -> u32 {
  proved require block < (1 << most_essential) / block_size
  claim marks_helped(result, fewest, jump, block)

  before = fewest.chunk(block, block_size)
  reached = fewest.chunk(block ^ Int(jump / block_size), block_size)

  // A small array can be reordered by vector instructions, which a slice can't.
  var row = [u8(0); block_size], after = [u8(0); block_size]
  for lane in 0..block_size { row[lane] = reached[lane] }
  for lane in 0..block_size { after[lane] = row[(u8(lane) ^ u8.wrap(jump)) % block_size] }

  prove every lane in 0..block_size {
    after[lane] == entry(fewest, in_block(block, lane) ^ jump)
  } by {
    jump_splits(block, lane, jump)
  }

  masks.bitmask_x32(lane => after[lane].saturating_add(1) < before[lane])
}

pub fn Distances.fewest_presses(self, hints: [u64]) -> Size { @fewest[address_of(hints)] }

// Returns the shortest solution that's first in dictionary order. A switch that doesn't lead nearer
// home won't do so later on either, so one pass is enough.
pub fn Distances.shortest(self, hints: [u64]) -> List<Int> {
  claim bits.is_ascending(result) and every switch in result { 0 <= switch < @jumps.size }
  claim sum_of(@jumps, result) == address_of(hints)
  claim every other: [Int] {
    if sum_of(@jumps, other) == address_of(hints) { result.size <= other.size }
  } by {
    @cannot_be_beaten(other)
  }

  var address = address_of(hints), presses = List<Int>()
  for switch, jump in @jumps {
    invariant bits.is_ascending(presses) and every earlier in presses { 0 <= earlier < switch }
    invariant sum_of(@jumps, presses) == address ^ address_of(hints)
    invariant presses.size + entry(@fewest, address) <= entry(@fewest, address_of(hints))

    if @fewest[address ^ jump] < @fewest[address] {
      presses.push(switch)
      address ^= jump
    }
  }

  if address != 0 { panic("the distances don't lead home") }
  presses
}

// Returns the shortcuts of a shortest solution. A deal by par depends on which, so it's the set
// that `Shortcuts.best_set` would pick, with the lowest last switch, and so on backward.
pub fn Distances.best_set(self, hints: [u64]) -> List<Int> {
  var address = address_of(hints), chosen = List<Int>()
  for _ in 0..@fewest[address] {
    switch = @last_shortcut[address] else break
    chosen.push(switch)
    address ^= @jumps[switch]
  }

  chosen
}
