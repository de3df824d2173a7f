// Knows how far every position is from home, on a board with few essential switches.
//
// Here a *position* is the number whose bits are those of its solution. A switch's *step* is the
// position that it lights, so a press exclusive-ors that in.

import masks
import ./bits

// A position has a bit for each essential switch.
pub const most_essential = 16
pub type Position = u16

// The positions are updated a block at a time. Those of a block differ in their lowest five bits.
const block_bits = 5
const block_size = 1 << block_bits

pub type Distances {
  steps: List<Position>,

  // For each position, the length of its shortest solutions, and the lowest switch that one of
  // those can have as its last shortcut. That's none if the hints are a shortest solution.
  fewest: List<u8>,
  last_shortcut: List<Size?>,
}

// Takes a solution, or the essential switches that a redundant one stands for.
pub fn position_of(presses: [u64]) -> Position { Position(presses[0]) }

// Begins with the hints, and then allows one more switch at a time. A shortest solution either
// presses that once, or is as it was.
pub fn Distances.new(essential_count: Size, take steps: List<Position>) -> Distances {
  require essential_count <= most_essential

  size = 1 << max(essential_count, block_bits)
  var fewest = List.filled_by(size, position => u8(Position(position).count_ones()))
  var last_shortcut = List<Size?>.filled(size, none)
  for switch, step in steps {
    if fewest[step] > 1 { allow(switch, step, edit fewest, edit last_shortcut) }
  }

  Distances { steps, fewest, last_shortcut }
}

simd fn allow(switch: Size, step: Position, edit fewest: [u8], edit last_shortcut: [Size?]) {
  for block in 0..fewest.size / block_size {
    bits.each_in_word(helped_in(block, step, fewest), lane => {
      position = Position(block * block_size + lane)
      fewest[position] = fewest[position ^ step] + 1
      last_shortcut[position] = switch
    })
  }
}

// Returns a bit for each position of a block that the step brings two or more presses nearer home.
inline fn helped_in(block: Size, step: Position, fewest: [u8]) -> u32 {
  before = fewest.chunk(block, block_size)
  reached = fewest.chunk(block ^ Int(step / block_size), block_size)

  // A small array can be reordered by vector instructions, which a slice can't.
  var row = [u8(0); block_size], after = [u8(0); block_size]
  for lane in 0..block_size { row[lane] = reached[lane] }
  for lane in 0..block_size { after[lane] = row[(u8(lane) ^ u8.wrap(step)) % block_size] }

  masks.bitmask_x32(lane => after[lane].saturating_add(1) < before[lane])
}

pub fn Distances.fewest_presses(self, solution: [u64]) -> Size { @fewest[position_of(solution)] }

// Returns the shortest solution that's first in dictionary order. A switch that doesn't lead nearer
// home won't do so later on either, so one pass is enough.
pub fn Distances.shortest(self, solution: [u64]) -> List<Int> {
  var position = position_of(solution), presses = List<Int>()
  for switch, step in @steps {
    if @fewest[position ^ step] < @fewest[position] {
      presses.push(switch)
      position ^= step
    }
  }

  presses
}

// Returns the shortcuts of a shortest solution. A deal by par depends on which, so it's the set
// that `Shortcuts.best_set` would pick, with the lowest last switch, and so on backward.
pub fn Distances.best_set(self, solution: [u64]) -> List<Int> {
  var position = position_of(solution), chosen = List<Int>()
  for _ in 0..@fewest[position] {
    switch = @last_shortcut[position] else break
    chosen.push(switch)
    position ^= @steps[switch]
  }

  chosen
}
