// Adds sums of 64 lines into many others. This is where nearly all of elimination's time goes.

part proofs/sums

import cpu/simd512
import ./bits { Line, blank_line, holds, holds_in, is_within, line_bits, line_words }
import ./parity { odd }

const group_size = 5
const group_count = (64 + group_size - 1) / group_size
const sums_per_group = 1 << group_size

// A row whose line is to have sources added to it, one for each bit of `picks`.
pub data Target { row: Size, picks: u64 }

pub type Targets {
  pub readonly list: List<Target>,

  // The sources that some target picks, and how many picks there are in all.
  pub readonly picked: u64,
  pick_count: Int,
}
  claim have_distinct_rows(@list)
  claim every target in @list { is_within(target.picks, @picked) }

// What a row's target picks, which is nothing if it has none.
pub spec fn picks_for(targets: [Target], row: Int) -> u64 {
  claim result == 0 or any target in targets { target.row == row and target.picks == result }
  claim if have_distinct_rows(targets) {
    every target in targets { target.row != row or target.picks == result }
  }

  last = targets.last() else return 0
  if last.row == row { last.picks } else { picks_for(targets[..targets.size - 1], row) }
}

pub spec fn have_distinct_rows(targets: [Target]) -> Bool {
  every later in 0..targets.size {
    every at in 0..later { targets[at].row != targets[later].row }
  }
}

pub spec fn are_in_order(targets: [Target]) -> Bool {
  every later in 0..targets.size {
    every at in 0..later { targets[at].row < targets[later].row }
  }
}

// One bit of the sum of the sources that are picked.
pub spec fn picked_sum(picks: u64, sources: [Line], bit: Int) -> Bool {
  opaque

  claim picks != 0 or not result

  odd(64, source => has_bit(picks, source) and holds_in(sources, source, bit))
}

pub proof fn blank_sources_add_nothing(sources: [Line]) {
  claim if every source in 0..64 {
    every bit in 0..line_bits { not holds_in(sources, source, bit) }
  } {
    every picks: u64 {
      every bit in 0..line_bits { not picked_sum(picks, sources, bit) }
    }
  }
}

// Each line has had the sources that its target picks added to it.
pub spec fn are_added(lines: [Line], before: [Line], targets: [Target], sources: [Line]) -> Bool {
  every row in 0..lines.size {
    every bit in 0..line_bits {
      holds_in(lines, row, bit)
        == (holds_in(before, row, bit) != picked_sum(picks_for(targets, row), sources, bit))
    }
  }
}

// Returns those of `rows` that pick anything. They're put in `room`'s memory, if it's enough.
internal inline fn Targets.among(
  rows: [Size],
  picks_of: fn(Size) -> u64,
  take room: List<Target> = [],
) -> Targets {
  proved require bits.is_ascending(rows)
  claim every target in result.list {
    rows.has(target.row) and target.picks == picks_of(target.row)
  }

  claim are_in_order(result.list)
  claim every row in rows { picks_for(result.list, row) == picks_of(row) }

  var list = room
  list.grow_to(rows.size, Target { row: 0, picks: 0 })
  var kept: Size = 0, picked: u64 = 0, pick_count = 0
  for at, row in rows {
    invariant every i in 0..kept {
      rows[..at].has(list[i].row)
        and list[i].picks == picks_of(list[i].row)
        and is_within(list[i].picks, picked)
    }

    invariant are_in_order(list[..kept])

    // A branch here would be hard to predict, so every row is stored, and some are overwritten.
    picks = picks_of(row)
    list[kept] = Target { row, picks }
    kept += Int(picks != 0)
    picked |= picks
    pick_count += picks.count_ones()
  }

  list.truncate(kept)
  Targets { list, picked, pick_count }
}

// Returns a target for each bit that's set in a word, even if it picks nothing.
internal inline fn Targets.of_bits(word: u64, target_of: fn(Size) -> Target) -> Targets {
  proved require every later in 0..64 {
    every bit in 0..later {
      if has_bit(word, bit) and has_bit(word, later) { target_of(bit).row != target_of(later).row }
    }
  }

  claim every bit in 0..64 {
    if has_bit(word, bit) { result.list.has(target_of(bit)) }
  }

  claim every target in result.list {
    any bit in 0..64 { has_bit(word, bit) and target == target_of(bit) }
  }

  var list = List<Target>(), picked: u64 = 0, pick_count = 0
  list.reserve(word.count_ones())
  bits.each_in_word(word, bit => {
    invariant every done in 0..bit {
      if has_bit(word, done) { list.has(target_of(done)) }
    }

    invariant every target in list {
      any done in 0..bit { has_bit(word, done) and target == target_of(done) }
    }

    invariant have_distinct_rows(list) and every target in list { is_within(target.picks, picked) }

    target = target_of(bit)
    list.push(target)
    picked |= target.picks
    pick_count += target.picks.count_ones()
  })

  Targets { list, picked, pick_count }
}

// Leaves out the target at this place in the list, by having it pick nothing.
pub fn Targets.skip(edit self, at: Size) {
  claim @list == (old @list).with_item_at(at, Target { row: old @list[at].row, picks: 0 })
  claim @picked == old @picked

  @pick_count -= @list[at].picks.count_ones()
  @list[at].picks = 0
}

// Adds to each target's line the sources that it picks.
pub fn Targets.add_to(self, edit lines: [Line], sources: [Line; 64]) {
  claim are_added(lines, old lines, @list, sources)

  if @are_sparse() {
    add_one_by_one(edit lines, @list, sources)
  } else {
    add_by_table(edit lines, @list, sources)
  }
}

// Filling a table takes as long as some 400 picks. It pays if targets often have more than one,
// because a loop over those is hard to predict.
fn Targets.are_sparse(self) -> Bool { @pick_count < 400 + @list.size * 5 / 4 }

// Targets, arranged to be added to many times. On a board with a regular pattern, thousands of them
// pick the same few sums, which are then made only once.
pub type Batch { pub readonly targets: Targets, alike: Alike? = none }
  claim if @alike is some(alike) { alike.stands_for(@targets.list) }

// The different sums that are picked, and for each target, which of them is its own.
data Alike { sums: Targets, sum_of: List<u8> }

spec fn Alike.stands_for(self, targets: [Target]) -> Bool {
  @sum_of.size == targets.size
    and every at, target in targets { picks_for(@sums.list, @sum_of[at]) == target.picks }
}

const most_alike_sums = 128
const slot_bits = 10

pub fn Batch.of(take targets: Targets) -> Batch {
  claim identical(result.targets, targets)

  alike = Alike.of(targets)
  Batch { targets, alike }
}

// Returns none if there would be too little to gain.
fn Alike.of(targets: Targets) -> Alike? {
  claim if result is some(alike) { alike.stands_for(targets.list) }

  if targets.list.size < 2 * most_alike_sums or targets.are_sparse() { return none }

  // This is a hash table of the sums so far. The first sum is of nothing, and marks a free slot.
  var slots = [u8(0); 1 << slot_bits], sums = [u64(0); most_alike_sums], sum_count: Size = 1
  var sum_of = List.filled(targets.list.size, u8(0))
  for at, target in targets.list {
    invariant 1 <= sum_count <= most_alike_sums and every sum in slots { sum < sum_count }
    invariant every done in 0..at {
      sum_of[done] < sum_count and sums[sum_of[done]] == targets.list[done].picks
    }

    var slot = Int((target.picks *% 0x9e37_79b9_7f4a_7c15) >> (64 - slot_bits))
    if sums[slots[slot]] != target.picks {
      for _ in 0..sum_count {
        if slots[slot] == 0 or sums[slots[slot]] == target.picks { break }
        slot = (slot + 1) % slots.size
      }

      if sums[slots[slot]] != target.picks {
        if sum_count == most_alike_sums { return none }
        slots[slot] = u8(sum_count)
        sums[sum_count] = target.picks
        sum_count += 1
      }
    }

    sum_of[at] = slots[slot]
  }

  rows = List.filled_by(sum_count, sum => Size(sum))
  made = Targets.among(rows, sum => sums[sum])
  prove every sum in 0..sum_count { picks_for(made.list, rows[sum]) == sums[sum] }
  Alike { sums: made, sum_of }
}

pub simd fn Batch.add_to(self, edit lines: [Line], sources: [Line; 64]) {
  claim are_added(lines, old lines, @targets.list, sources)

  simd512.enable()
  alike = @alike else return @targets.add_to(edit lines, sources)

  var made = [blank_line; most_alike_sums]
  alike.sums.add_to(edit made, sources)
  for at, target in @targets.list {
    invariant are_added(lines, old lines, @targets.list[..at], sources)

    bits.xor_line(edit lines[target.row], made[alike.sum_of[at]])
  }
}

simd fn add_one_by_one(edit lines: [Line], targets: [Target], sources: [Line; 64]) {
  proved require have_distinct_rows(targets)
  claim are_added(lines, old lines, targets, sources)

  simd512.enable()
  for target in targets {
    lines[target.row] = with_picked(lines[target.row], target.picks, sources)
  }
}

inline fn with_picked(start: Line, picks: u64, sources: [Line; 64]) -> Line {
  claim every bit in 0..line_bits {
    holds(result, bit) == (holds(start, bit) != picked_sum(picks, sources, bit))
  }

  var line = start
  spec var done = 0
  bits.each_in_word(picks, source => {
    invariant 0 <= done <= source and every each in done..source { not has_bit(picks, each) }
    invariant every bit in 0..line_bits {
      holds(line, bit)
        == (holds(start, bit)
          != odd(done, each => has_bit(picks, each) and holds_in(sources, each, bit)))
    }

    proof bits.unset_bits_add_nothing(
      picks,
      done,
      source,
      (each, bit) => holds_in(sources, each, bit),
    )
    bits.xor_line(edit line, sources[source])
    spec done = source + 1
  })

  proof bits.unset_bits_add_nothing(picks, done, 64, (each, bit) => holds_in(sources, each, bit))
  line
}

// The Method of Four Russians. The sources are split into small groups, and every sum of a group
// is put in a table that fits the fastest cache. A target then takes one lookup for each group.
simd fn add_by_table(edit lines: [Line], targets: [Target], sources: [Line; 64]) {
  proved require have_distinct_rows(targets)
  claim are_added(lines, old lines, targets, sources)

  simd512.enable()
  var table = [u64(0); table_words]
  fill_table(edit table, sources)
  for target in targets {
    lines[target.row] = with_looked_up(lines[target.row], target.picks, table, proof_only(sources))
  }
}

const table_words = group_count * sums_per_group * line_words
type Table = [u64; table_words]

inline fn fill_table(edit table: Table, sources: [Line; 64]) {
  proved require every word in table { word == 0 }
  claim is_filled(table, sources, group_count, 0)

  for group in 0..group_count {
    invariant is_filled(table, sources, group, 0)

    // In a Gray code's order, each sum differs from the one before by a single source.
    var sum = blank_line
    for index in 1..sums_per_group {
      invariant is_filled(table, sources, group, index)
      invariant every k in 0..line_words { sum[k] == group_sum(sources, group, gray(index - 1), k) }

      proof gray_adds_one_source(sources, group, index)
      source = group * group_size + index.trailing_zeros()
      if source < 64 { bits.xor_line(edit sum, sources[source]) }
      prove every k in 0..line_words { sum[k] == group_sum(sources, group, gray(index), k) }
      start = (group * sums_per_group + (index ^ (index >> 1))) * line_words
      for k in 0..line_words { table[start + k] = sum[k] }
    }
  }
}

inline fn with_looked_up(
  first: Line,
  picks: u64,
  table: Table,
  sources: ProofOnly<[Line; 64]>,
) -> Line {
  proved require is_filled(table, sources, group_count, 0)
  claim every bit in 0..line_bits {
    holds(result, bit) == (holds(first, bit) != picked_sum(picks, sources, bit))
  }

  var line = first
  for group in 0..group_count {
    invariant every bit in 0..line_bits {
      holds(line, bit)
        == (holds(first, bit)
          != odd(group * group_size, each => has_bit(picks, each) and holds_in(sources, each, bit)))
    }

    // This is the group's bits times `line_words`, in two instructions. The last group is short,
    // so a bit comes round into it from the other end, but that one stands for no source.
    offset =
      picks.rotate_right((group * group_size + 61) % 64) & ((sums_per_group - 1) * line_words)
    proof group_is_picked(sources, picks, group, Int(offset))
    start = group * sums_per_group * line_words + Int(offset)
    prove every k in 0..line_words {
      table[start + k] == group_sum(sources, group, Int(offset) / line_words, k)
    }

    for k in 0..line_words { line[k] ^= table[start + k] }
  }

  line
}
