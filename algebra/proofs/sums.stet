// Why a lookup for each group of five sources adds just those that are picked.

part of sums

// The table has the sums of the groups before this one, and this one's before an index of its code.
spec fn is_filled(table: Table, sources: [Line], group: Int, index: Int) -> Bool {
  every at in 0..table_words {
    members = at / line_words % sums_per_group
    its_group = at / line_words / sums_per_group
    if its_group < group or members == 0 or (its_group == group and index_of(members) < index) {
      table[at] == group_sum(sources, its_group, members, at % line_words)
    }
  }
}

// One word of the sum of some members of a group.
spec fn group_sum(sources: [Line], group: Int, members: Int, k: Int) -> u64 {
  opaque

  claim members != 0 or result == 0

  first = group * group_size
  member(sources, first, members & 1, k)
    ^ member(sources, first + 1, members & 2, k)
    ^ member(sources, first + 2, members & 4, k)
    ^ member(sources, first + 3, members & 8, k)
    ^ member(sources, first + 4, members & 16, k)
}

spec fn member(sources: [Line], source: Int, flag: Int, k: Int) -> u64 {
  opaque

  if flag != 0 and 0 <= source < sources.size and 0 <= k < line_words {
    sources[source][k]
  } else {
    0
  }
}

spec fn gray(index: Int) -> Int { index ^ (index >> 1) }

// Undoes `gray`.
spec fn index_of(members: Int) -> Int {
  opaque

  members ^ (members >> 1) ^ (members >> 2) ^ (members >> 3) ^ (members >> 4)
}

proof fn gray_adds_one_source(sources: [Line; 64], group: Int, index: Int) {
  require 0 <= group < group_count, 1 <= index < sums_per_group
  claim 0 < gray(index) < sums_per_group
  claim every members in 0..sums_per_group {
    0 <= index_of(members) < sums_per_group
      and (index_of(members) == index) == (members == gray(index))
      and (index_of(members) == 0) == (members == 0)
  }

  claim every k in 0..line_words {
    group_sum(sources, group, gray(index), k)
      == group_sum(sources, group, gray(index - 1), k)
        ^ member(sources, group * group_size + index.trailing_zeros(), 1, k)
  } by {
    cases index
  }
}

proof fn group_is_picked(sources: [Line; 64], picks: u64, group: Int, offset: Int) {
  require 0 <= group < group_count
  require offset
    == picks.rotate_right((group * group_size + 61) % 64) & ((sums_per_group - 1) * line_words)
  claim offset % line_words == 0
  claim every bit in 0..line_bits {
    odd(
      group * group_size + group_size,
      each => has_bit(picks, each) and holds_in(sources, each, bit),
    )
      == (odd(group * group_size, each => has_bit(picks, each) and holds_in(sources, each, bit))
        != has_bit(group_sum(sources, group, offset / line_words, bit / 64), bit % 64))
  } by {
    group_adds_five(sources, picks, group, offset / line_words, bit)
  }
}

// `members` has the bits of `picks` that are in a group.
spec fn are_members(picks: u64, group: Int, members: Int) -> Bool {
  first = group * group_size
  (has_bit(picks, first) == (members & 1 != 0))
    and (has_bit(picks, first + 1) == (members & 2 != 0))
    and (has_bit(picks, first + 2) == (members & 4 != 0))
    and (has_bit(picks, first + 3) == (members & 8 != 0))
    and (first + 4 == 64 or has_bit(picks, first + 4) == (members & 16 != 0))
}

proof fn group_adds_five(sources: [Line; 64], picks: u64, group: Int, members: Int, bit: Int) {
  require 0 <= group < group_count, 0 <= bit < line_bits, are_members(picks, group, members)
  claim odd(
    group * group_size + group_size,
    each => has_bit(picks, each) and holds_in(sources, each, bit),
  )
    == (odd(group * group_size, each => has_bit(picks, each) and holds_in(sources, each, bit))
      != has_bit(group_sum(sources, group, members, bit / 64), bit % 64))
}
