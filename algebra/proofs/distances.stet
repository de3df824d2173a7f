// Why no presses can beat a position's entry in the table.
//
// No entry is more than those of two addresses that add up to it, and no switch's is more than 1.
// So no entry is more than the number of any presses that light its position.

part of distances

// The address of the position that these presses light.
pub spec fn sum_of(jumps: [Address], presses: [Int]) -> Address {
  last = presses.last() else return 0
  sum_of(jumps, presses[..presses.size - 1]) ^ (jumps.get(last) else 0)
}

pub spec fn Distances.all_jumps(self) -> [Address] { @jumps }

spec fn entry(fewest: [u8], address: Address) -> Int { fewest.get(address) else 0 }

spec fn is_table_size(size: Int) -> Bool {
  any power in block_bits..=most_essential { size == 1 << power }
}

spec fn obeys_triangle(fewest: [u8]) -> Bool {
  opaque

  every one: Address {
    every other: Address {
      if one < fewest.size and other < fewest.size {
        entry(fewest, one ^ other) <= entry(fewest, one) + entry(fewest, other)
      }
    }
  }
}

spec fn are_single_presses(fewest: [u8], jumps: [Address]) -> Bool {
  every jump in jumps { jump < fewest.size and entry(fewest, jump) <= 1 }
}

// An address's entry, once a jump may be taken too.
spec fn with_jump(fewest: [u8], jump: Address, address: Address) -> Int {
  min(entry(fewest, address), entry(fewest, address ^ jump) + 1)
}

// The addresses below `end` have been allowed the jump, and the others are as they were.
spec fn is_allowed_below(after: [u8], before: [u8], jump: Address, end: Int) -> Bool {
  after.size == before.size and every address: Address {
    if address < before.size {
      entry(after, address)
        == if address < end { with_jump(before, jump, address) } else { entry(before, address) }
    }
  }
}

spec fn in_block(block: Int, lane: Int) -> Address { Address.wrap(block * block_size + lane) }

spec fn is_helped(fewest: [u8], jump: Address, address: Address) -> Bool {
  entry(fewest, address ^ jump) + 1 < entry(fewest, address)
}

spec fn marks_helped(mask: u64, fewest: [u8], jump: Address, block: Int) -> Bool {
  every lane in 0..64 {
    has_bit(mask, lane) == (lane < block_size and is_helped(fewest, jump, in_block(block, lane)))
  }
}

proof fn jump_splits(block: Int, lane: Int, jump: Address) {
  require 0 <= block < (1 << most_essential) / block_size, 0 <= lane < block_size
  claim in_block(block, lane) ^ jump
    == (block ^ Int(jump / block_size)) * block_size
      + (u8(lane) ^ u8.wrap(jump)) % block_size by bits
}

// The table is updated in place. That's safe, since a jump can't help both ways between two
// addresses.
proof fn source_is_as_before(now: [u8], before: [u8], jump: Address, address: Address, end: Int) {
  require is_table_size(before.size), jump < before.size, end <= address < before.size
  require is_allowed_below(now, before, jump, end)
  claim is_helped(now, jump, address) == is_helped(before, jump, address)
  claim if is_helped(before, jump, address) {
    entry(now, address ^ jump) == entry(before, address ^ jump)
  }
}

proof fn helped_as_before(now: [u8], before: [u8], jump: Address, block: Int, mask: u64) {
  require is_table_size(before.size), jump < before.size, 0 <= block < before.size / block_size
  require is_allowed_below(now, before, jump, block * block_size)
  require marks_helped(mask, now, jump, block)
  claim every address: Address {
    if address / block_size == block {
      has_bit(mask, address - block * block_size) == is_helped(before, jump, address)
    }
  }
}

proof fn sum_is_in_table(size: Int, one: Address, other: Address) {
  require is_table_size(size), one < size, other < size
  claim one ^ other < size
}

proof fn hints_obey_triangle(fewest: [u8]) {
  require is_table_size(fewest.size)
  require every address: Address {
    if address < fewest.size { entry(fewest, address) == address.count_ones() }
  }

  claim obeys_triangle(fewest)
}

proof fn jump_keeps_one_triangle(fewest: [u8], jump: Address, one: Address, other: Address) {
  require obeys_triangle(fewest), is_table_size(fewest.size)
  require jump < fewest.size, one < fewest.size, other < fewest.size
  claim with_jump(fewest, jump, one ^ other)
    <= with_jump(fewest, jump, one) + with_jump(fewest, jump, other)

  sum_is_in_table(fewest.size, one, jump)
  sum_is_in_table(fewest.size, other, jump)
  prove (one ^ jump) ^ other == (one ^ other) ^ jump by bits
  prove one ^ (other ^ jump) == (one ^ other) ^ jump by bits
  prove (one ^ jump) ^ (other ^ jump) == one ^ other by bits
}

proof fn jump_keeps_triangle(after: [u8], before: [u8], jump: Address) {
  require obeys_triangle(before), is_table_size(before.size), jump < before.size
  require is_allowed_below(after, before, jump, before.size)
  claim obeys_triangle(after)

  prove every one: Address {
    every other: Address {
      if one < after.size and other < after.size {
        entry(after, one ^ other) <= entry(after, one) + entry(after, other)
      }
    }
  } by {
    if one < after.size and other < after.size { jump_keeps_one_triangle(before, jump, one, other) }
  }
}

proof fn Distances.cannot_be_beaten(self, presses: [Int]) {
  decreases presses.size
  claim sum_of(@jumps, presses) < @fewest.size
  claim entry(@fewest, sum_of(@jumps, presses)) <= presses.size

  if presses.last() is some(last) {
    earlier = presses[..presses.size - 1]
    @cannot_be_beaten(earlier)
    sum_is_in_table(@fewest.size, sum_of(@jumps, earlier), @jumps.get(last) else 0)
  }
}
