// Substitutes up to 64 pivots into every equation at once, by the Method of Four Russians. This is
// where nearly all of elimination's time goes.
//
// The pivots are split into small groups, and every sum of a group's equations is put in a table.
// An equation then takes one lookup for each group, and is loaded and stored only once. The table
// covers one block of columns at a time, so that it stays in the processor's cache.

import ./bits { block_words }

const group_size = 4
const group_count = 64 / group_size
const sums_per_group = 1 << group_size

// How many equations ahead `add_sums` asks for memory.
const prefetch_distance = 16

type Block = [u64; block_words]
type Table = List<Block> where it.size == group_count * sums_per_group

// The lamps in one word of a row that have been solved for. For each bit of `mask`, `switches` says
// whose equation it was.
pub data Pivots { word: Size, mask: u64, switches: [Size; 64] }

// An equation, and the pivots that are to be substituted into it.
data Target { switch: Size, pivots: u64 }

// Working space, which is kept from one word to the next.
pub type Substituter { table: Table, targets: List<Target> }

pub fn Substituter.new() -> Substituter {
  Substituter { table: List.filled(group_count * sums_per_group, [0; block_words]), targets: [] }
}

// Replaces the pivots' lamps with their equations, in all of the other equations.
pub fn Substituter.substitute(edit self, edit equations: [List<u64>], pivots: Pivots) {
  if pivots.mask == 0 { return }

  @take_out_lamps(edit equations, pivots)
  for start in 0..equations[0].size by block_words {
    // On a board such as a grid, whole blocks are still zero when their turn comes.
    if is_blank(equations, pivots, start) { continue }

    fill_table(edit @table, equations, pivots, start)
    add_sums(edit equations, @targets, @table, start)
  }
}

// Clears the pivots' lamps from the other equations, and notes which of them each one had.
fn Substituter.take_out_lamps(edit self, edit equations: [List<u64>], pivots: Pivots) {
  var is_pivot = List.filled(equations.size, false)
  bits.each_in_word(pivots.mask, bit => is_pivot[pivots.switches[bit]] = true)

  @targets.clear()
  for switch, edit equation in equations {
    found = equation[pivots.word] & pivots.mask
    if found != 0 and not is_pivot[switch] {
      equation[pivots.word] ^= found
      @targets.push(Target { switch, pivots: found })
    }
  }
}

fn is_blank(equations: [List<u64>], pivots: Pivots, start: Size) -> Bool {
  var seen: u64 = 0
  bits.each_in_word(pivots.mask, bit => {
    for word in equations[pivots.switches[bit]][start..start + block_words] { seen |= word }
  })

  seen == 0
}

// Each pivot doubles its group's sums. The first sum, of no equations, is always zero. Those that
// involve a lamp that isn't a pivot are never looked up, so it doesn't matter what they hold.
simd fn fill_table(edit table: Table, equations: [List<u64>], pivots: Pivots, start: Size) {
  bits.each_in_word(pivots.mask, bit => {
    added = equations[pivots.switches[bit]][start..start + block_words]
    first = bit / group_size * sums_per_group
    half = 1 << (bit % group_size)
    for at in first..first + half {
      var sum = table[at]
      for k in 0..block_words { sum[k] ^= added[k] }
      table[at + half] = sum
    }
  })
}

simd fn add_sums(edit equations: [List<u64>], targets: [Target], table: Table, start: Size) {
  for at, target in targets {
    // The processor can't guess which equation comes next. A block may span three cache lines.
    if targets.get(at + prefetch_distance) is some(later) {
      for k in [0, block_words / 2, block_words - 1] { equations[later.switch].prefetch(start + k) }
    }

    edit words = equations[target.switch][start..start + block_words]
    var sum: Block = [0; block_words]
    for k in 0..block_words { sum[k] = words[k] }
    for group in 0..group_count {
      choice = Int((target.pivots >> (group * group_size)) & (sums_per_group - 1))
      for k in 0..block_words { sum[k] ^= table[group * sums_per_group + choice][k] }
    }

    for k in 0..block_words { words[k] = sum[k] }
  }
}
