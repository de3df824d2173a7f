// Knows how far every position is from home, on a board with few essential switches.
//
// Here a *position* is the number whose bits are those of its hints. A switch's *step* is the
// position that it lights, so a press exclusive-ors that in.

part proofs/distances

import masks
import ./bits

// A position has a bit for each essential switch.
pub const most_essential = 16
pub type Position = u16

// The positions are updated a block at a time. Those of a block differ in their lowest five bits.
const block_bits = 5
const block_size = 1 << block_bits

pub type Distances {
  steps: List<Position>,

  // For each position, the length of its shortest solutions, and the lowest switch that one of
  // those can have as its last shortcut. That's none if the hints are a shortest solution.
  fewest: List<u8>,
  last_shortcut: List<Size?>,
}
  claim is_table_size(@fewest.size) and entry(@fewest, 0) == 0 and obeys_triangle(@fewest)
  claim are_single_presses(@fewest, @steps)

// Takes some hints, or the essential switches that a redundant one stands for.
pub fn position_of(presses: [u64]) -> Position { Position(presses[0]) }

// Begins with the hints, and then allows one more switch at a time. A shortest solution either
// presses that once, or is as it was.
pub fn Distances.new(essential_count: Size, take steps: List<Position>) -> Distances {
  require essential_count <= most_essential
  claim result.all_steps() == old steps

  size = 1 << max(essential_count, block_bits)
  var fewest = List.filled_by(size, position => u8(Position(position).count_ones()))
  var last_shortcut = List<Size?>.filled(size, none)
  proof hints_obey_triangle(fewest)
  for switch, step in steps {
    // The table can't be beaten by presses of the switches so far.
    invariant obeys_triangle(fewest) and are_single_presses(fewest, steps[..switch])

    if fewest[step] > 1 { allow(switch, step, edit fewest, edit last_shortcut) }
  }

  Distances { steps, fewest, last_shortcut }
}

simd fn allow(switch: Size, step: Position, edit fewest: [u8], edit last_shortcut: [Size?]) {
  proved require is_table_size(fewest.size) and step < fewest.size and obeys_triangle(fewest)
  claim is_allowed_below(fewest, old fewest, step, fewest.size) and obeys_triangle(fewest)

  for block in 0..fewest.size / block_size {
    helped = helped_in(block, step, fewest)
    proof helped_as_before(fewest, old fewest, step, block, helped)
    bits.each_in_word(helped, lane => {
      invariant is_allowed_below(
        fewest,
        old fewest,
        step,
        block * block_size + min(lane, block_size),
      )

      position = Position(block * block_size + lane)
      proof source_is_as_before(fewest, old fewest, step, position, position)
      fewest[position] = fewest[position ^ step] + 1
      last_shortcut[position] = switch
    })
  }

  proof step_keeps_triangle(fewest, old fewest, step)
}

// Returns a bit for each position of a block that the step brings two or more presses nearer home.
inline fn helped_in(block: Size, step: Position, fewest: [u8]) -> u32 {
  proved require block < (1 << most_essential) / block_size
  claim marks_helped(result, fewest, step, block)

  before = fewest.chunk(block, block_size)
  reached = fewest.chunk(block ^ Int(step / block_size), block_size)

  // A small array can be reordered by vector instructions, which a slice can't.
  var row = [u8(0); block_size], after = [u8(0); block_size]
  for lane in 0..block_size { row[lane] = reached[lane] }
  for lane in 0..block_size { after[lane] = row[(u8(lane) ^ u8.wrap(step)) % block_size] }

  prove every lane in 0..block_size {
    after[lane] == entry(fewest, in_block(block, lane) ^ step)
  } by {
    step_splits(block, lane, step)
  }

  masks.bitmask_x32(lane => after[lane].saturating_add(1) < before[lane])
}

pub fn Distances.fewest_presses(self, hints: [u64]) -> Size { @fewest[position_of(hints)] }

// Returns the shortest solution that's first in dictionary order. A switch that doesn't lead nearer
// home won't do so later on either, so one pass is enough.
pub fn Distances.shortest(self, hints: [u64]) -> List<Int> {
  claim bits.is_ascending(result) and every switch in result { 0 <= switch < @steps.size }
  claim sum_of(@steps, result) == position_of(hints)
  claim every other: [Int] {
    if sum_of(@steps, other) == position_of(hints) { result.size <= other.size }
  } by {
    @cannot_be_beaten(other)
  }

  var position = position_of(hints), presses = List<Int>()
  for switch, step in @steps {
    invariant bits.is_ascending(presses) and every earlier in presses { 0 <= earlier < switch }
    invariant sum_of(@steps, presses) == position ^ position_of(hints)
    invariant presses.size + entry(@fewest, position) <= entry(@fewest, position_of(hints))

    if @fewest[position ^ step] < @fewest[position] {
      presses.push(switch)
      position ^= step
    }
  }

  if position != 0 { panic("the distances don't lead home") }
  presses
}

// Returns the shortcuts of a shortest solution. A deal by par depends on which, so it's the set
// that `Shortcuts.best_set` would pick, with the lowest last switch, and so on backward.
pub fn Distances.best_set(self, hints: [u64]) -> List<Int> {
  var position = position_of(hints), chosen = List<Int>()
  for _ in 0..@fewest[position] {
    switch = @last_shortcut[position] else break
    chosen.push(switch)
    position ^= @steps[switch]
  }

  chosen
}
