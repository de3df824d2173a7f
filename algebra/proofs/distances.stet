// Why no presses can beat a position's entry in the table.
//
// No entry is more than those of two positions that add up to it, and no switch's is more than 1.
// So no entry is more than the number of any presses that light its position.

part of distances

// The position that these presses light.
pub spec fn sum_of(steps: [Position], presses: [Int]) -> Position {
  last = presses.last() else return 0
  sum_of(steps, presses[..presses.size - 1]) ^ (steps.get(last) else 0)
}

pub spec fn Distances.all_steps(self) -> [Position] { @steps }

spec fn entry(fewest: [u8], position: Position) -> Int { fewest.get(position) else 0 }

spec fn is_table_size(size: Int) -> Bool {
  any power in block_bits..=most_essential { size == 1 << power }
}

spec fn obeys_triangle(fewest: [u8]) -> Bool {
  opaque

  every one: Position {
    every other: Position {
      if one < fewest.size and other < fewest.size {
        entry(fewest, one ^ other) <= entry(fewest, one) + entry(fewest, other)
      }
    }
  }
}

spec fn are_single_presses(fewest: [u8], steps: [Position]) -> Bool {
  every step in steps { step < fewest.size and entry(fewest, step) <= 1 }
}

// A position's entry, once a step may be taken too.
spec fn with_step(fewest: [u8], step: Position, position: Position) -> Int {
  min(entry(fewest, position), entry(fewest, position ^ step) + 1)
}

// The positions below `end` have been allowed the step, and the others are as they were.
spec fn is_allowed_below(after: [u8], before: [u8], step: Position, end: Int) -> Bool {
  after.size == before.size and every position: Position {
    if position < before.size {
      entry(after, position)
        == if position < end { with_step(before, step, position) } else { entry(before, position) }
    }
  }
}

spec fn in_block(block: Int, lane: Int) -> Position { Position.wrap(block * block_size + lane) }

spec fn is_helped(fewest: [u8], step: Position, position: Position) -> Bool {
  entry(fewest, position ^ step) + 1 < entry(fewest, position)
}

spec fn marks_helped(mask: u64, fewest: [u8], step: Position, block: Int) -> Bool {
  every lane in 0..64 {
    has_bit(mask, lane) == (lane < block_size and is_helped(fewest, step, in_block(block, lane)))
  }
}

proof fn step_splits(block: Int, lane: Int, step: Position) {
  require 0 <= block < (1 << most_essential) / block_size, 0 <= lane < block_size
  claim in_block(block, lane) ^ step
    == (block ^ Int(step / block_size)) * block_size
      + (u8(lane) ^ u8.wrap(step)) % block_size by bits
}

// The table is updated in place. That's safe, since a step can't help both ways between two
// positions.
proof fn source_is_as_before(
  now: [u8],
  before: [u8],
  step: Position,
  position: Position,
  end: Int,
) {
  require is_table_size(before.size), step < before.size, end <= position < before.size
  require is_allowed_below(now, before, step, end)
  claim is_helped(now, step, position) == is_helped(before, step, position)
  claim if is_helped(before, step, position) {
    entry(now, position ^ step) == entry(before, position ^ step)
  }
}

proof fn helped_as_before(now: [u8], before: [u8], step: Position, block: Int, mask: u64) {
  require is_table_size(before.size), step < before.size, 0 <= block < before.size / block_size
  require is_allowed_below(now, before, step, block * block_size)
  require marks_helped(mask, now, step, block)
  claim every position: Position {
    if position / block_size == block {
      has_bit(mask, position - block * block_size) == is_helped(before, step, position)
    }
  }
}

proof fn sum_is_in_table(size: Int, one: Position, other: Position) {
  require is_table_size(size), one < size, other < size
  claim one ^ other < size
}

proof fn hints_obey_triangle(fewest: [u8]) {
  require is_table_size(fewest.size)
  require every position: Position {
    if position < fewest.size { entry(fewest, position) == position.count_ones() }
  }

  claim obeys_triangle(fewest)
}

proof fn step_keeps_one_triangle(fewest: [u8], step: Position, one: Position, other: Position) {
  require obeys_triangle(fewest), is_table_size(fewest.size)
  require step < fewest.size, one < fewest.size, other < fewest.size
  claim with_step(fewest, step, one ^ other)
    <= with_step(fewest, step, one) + with_step(fewest, step, other)

  sum_is_in_table(fewest.size, one, step)
  sum_is_in_table(fewest.size, other, step)
  prove (one ^ step) ^ other == (one ^ other) ^ step by bits
  prove one ^ (other ^ step) == (one ^ other) ^ step by bits
  prove (one ^ step) ^ (other ^ step) == one ^ other by bits
}

proof fn step_keeps_triangle(after: [u8], before: [u8], step: Position) {
  require obeys_triangle(before), is_table_size(before.size), step < before.size
  require is_allowed_below(after, before, step, before.size)
  claim obeys_triangle(after)

  prove every one: Position {
    every other: Position {
      if one < after.size and other < after.size {
        entry(after, one ^ other) <= entry(after, one) + entry(after, other)
      }
    }
  } by {
    if one < after.size and other < after.size { step_keeps_one_triangle(before, step, one, other) }
  }
}

proof fn Distances.cannot_be_beaten(self, presses: [Int]) {
  decreases presses.size
  claim sum_of(@steps, presses) < @fewest.size
  claim entry(@fewest, sum_of(@steps, presses)) <= presses.size

  if presses.last() is some(last) {
    earlier = presses[..presses.size - 1]
    @cannot_be_beaten(earlier)
    sum_is_in_table(@fewest.size, sum_of(@steps, earlier), @steps.get(last) else 0)
  }
}
