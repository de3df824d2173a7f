// Adds sums of 64 lines into many others. This is where nearly all of elimination's time goes.

import cpu/simd512
import ./bits { Line, blank_line, line_words }

const group_size = 5
const group_count = (64 + group_size - 1) / group_size
const sums_per_group = 1 << group_size

// A row whose line is to have sources added to it, one for each bit of `picks`.
pub data Target { row: Size, picks: u64 }

pub type Targets {
  pub readonly list: List<Target>,

  // The sources that some target picks, and how many picks there are in all.
  pub readonly picked: u64,
  pick_count: Int,
}

// Returns those of `rows` that pick anything. They're put in `room`'s memory, if it's enough.
pub inline fn Targets.among(
  rows: [Size],
  picks_of: fn(Size) -> u64,
  take room: List<Target> = [],
) -> Targets {
  var list = room
  list.grow_to(rows.size, Target { row: 0, picks: 0 })
  var kept: Size = 0, picked: u64 = 0, pick_count = 0
  for row in rows {
    // A branch here would be hard to predict, so every row is stored, and some are overwritten.
    picks = picks_of(row)
    list[kept] = Target { row, picks }
    kept += Int(picks != 0)
    picked |= picks
    pick_count += picks.count_ones()
  }

  list.truncate(kept)
  Targets { list, picked, pick_count }
}

// Returns a target for each bit that's set in a word, even if it picks nothing.
pub inline fn Targets.of_bits(word: u64, target_of: fn(Size) -> Target) -> Targets {
  var targets = Targets { list: [], picked: 0, pick_count: 0 }
  targets.list.reserve(word.count_ones())
  bits.each_in_word(word, bit => {
    target = target_of(bit)
    targets.list.push(target)
    targets.picked |= target.picks
    targets.pick_count += target.picks.count_ones()
  })

  targets
}

// Leaves out the target at this position in the list, by having it pick nothing.
pub fn Targets.skip(edit self, at: Size) {
  @pick_count -= @list[at].picks.count_ones()
  @list[at].picks = 0
}

// Adds to each target's line the sources that it picks.
pub fn Targets.add_to(self, edit lines: [Line], sources: [Line; 64]) {
  if @are_sparse() {
    add_one_by_one(edit lines, @list, sources)
  } else {
    add_by_table(edit lines, @list, sources)
  }
}

// Filling a table takes as long as some 400 picks. It pays if targets often have more than one,
// because a loop over those is hard to predict.
fn Targets.are_sparse(self) -> Bool { @pick_count < 400 + @list.size * 5 / 4 }

// Targets, arranged to be added to many times. On a board with a regular pattern, thousands of them
// pick the same few sums, which are then made only once.
pub type Batch { targets: Targets, alike: Alike? = none }

// The different sums that are picked, and for each target, which of them is its own.
data Alike { sums: Targets, sum_of: List<u8> }

const most_alike_sums = 128
const slot_bits = 10

pub fn Batch.of(take targets: Targets) -> Batch {
  alike = Alike.of(targets)
  Batch { targets, alike }
}

// Returns none if there would be too little to gain.
fn Alike.of(targets: Targets) -> Alike? {
  if targets.list.size < 2 * most_alike_sums or targets.are_sparse() { return none }

  // This is a hash table of the sums so far. The first sum is of nothing, and marks a free slot.
  var slots = [u8(0); 1 << slot_bits], sums = [u64(0); most_alike_sums], sum_count: Size = 1
  var sum_of = List.filled(targets.list.size, u8(0))
  for at, target in targets.list {
    var slot = Int((target.picks *% 0x9e37_79b9_7f4a_7c15) >> (64 - slot_bits))
    if sums[slots[slot]] != target.picks {
      for _ in 0..sum_count {
        if slots[slot] == 0 or sums[slots[slot]] == target.picks { break }
        slot = (slot + 1) % slots.size
      }

      if slots[slot] == 0 {
        if sum_count == most_alike_sums { return none }
        slots[slot] = u8(sum_count)
        sums[sum_count] = target.picks
        sum_count += 1
      }
    }

    sum_of[at] = slots[slot]
  }

  Alike {
    sums: Targets.among(List.filled_by(sum_count, sum => Size(sum)), sum => sums[sum]),
    sum_of,
  }
}

pub simd fn Batch.add_to(self, edit lines: [Line], sources: [Line; 64]) {
  simd512.enable()
  alike = @alike else return @targets.add_to(edit lines, sources)

  var made = [blank_line; most_alike_sums]
  alike.sums.add_to(edit made, sources)
  for at, target in @targets.list {
    bits.xor_line(edit lines[target.row], made[alike.sum_of[at]])
  }
}

simd fn add_one_by_one(edit lines: [Line], targets: [Target], sources: [Line; 64]) {
  simd512.enable()
  for target in targets {
    var line = lines[target.row]
    bits.each_in_word(target.picks, bit => bits.xor_line(edit line, sources[bit]))
    lines[target.row] = line
  }
}

// The Method of Four Russians. The sources are split into small groups, and every sum of a group
// is put in a table that fits the fastest cache. A target then takes one lookup for each group.
simd fn add_by_table(edit lines: [Line], targets: [Target], sources: [Line; 64]) {
  simd512.enable()
  var table = [u64(0); group_count * sums_per_group * line_words]
  for group in 0..group_count {
    // In a Gray code's order, each sum differs from the one before by a single source.
    var sum = blank_line
    for step in 1..sums_per_group {
      source = group * group_size + step.trailing_zeros()
      if source < 64 { bits.xor_line(edit sum, sources[source]) }
      start = (group * sums_per_group + (step ^ (step >> 1))) * line_words
      for k in 0..line_words { table[start + k] = sum[k] }
    }
  }

  for target in targets {
    var line = lines[target.row]
    for group in 0..group_count {
      // This is the group's bits times `line_words`, in two instructions. The last group is short,
      // so a bit comes round into it from the other end, but that one stands for no source.
      offset = target.picks.rotate_right((group * group_size + 61) % 64)
        & ((sums_per_group - 1) * line_words)
      start = group * sums_per_group * line_words + Int(offset)
      for k in 0..line_words { line[k] ^= table[start + k] }
    }

    lines[target.row] = line
  }
}
