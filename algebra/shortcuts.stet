// Finds how short a solution can be, with the best set of some redundant switches.
//
// A set of them is a number, with a bit for each. Every essential switch has a *pattern*, which is
// the set of those that it's part of, and choosing a set toggles it if the two share an odd number.
// So the lengths for all of the sets are the Walsh-Hadamard transform of the patterns, which takes
// 16 additions for each, however large the board is.

import cpu/simd512
import ./bits

// No search combines more, since an Int couldn't count their sets.
const most_combined = 62

// To tell when a search is incomplete, it's enough to know of one more than can be combined.
pub const most_needed = most_combined + 1

// One transform covers this many shortcuts. With too few, it's quicker to count each set's presses.
const most_transformed = 16
const least_transformed = 8

// The scores of 16 sets, which differ in their lowest four bits. A score is a whole number, and no
// further from zero than the number of essential switches and shortcuts. So F32s are exact on any
// board that fits in memory, since 2^24 essential switches would take 32 TB.
const lanes = 16
type Scores = [F32; lanes]
const no_scores: Scores = [0.0; lanes]

// The transform of each pattern below 16, and then of the same for a switch that's pressed.
const signs: [Scores; 2 * lanes] = all_signs()

fn all_signs() -> [Scores; 2 * lanes] {
  var all = [no_scores; 2 * lanes]
  for at, edit scores in all {
    for set in 0..lanes {
      scores[set] = if (at & (set | lanes)).count_ones() % 2 == 0 { 1.0 } else { -1.0 }
    }
  }

  all
}

// The first redundant switches that could save a press. The others do nothing, or are copies of an
// earlier switch.
pub type Shortcuts {
  // The essential switches that each one stands for.
  equivalents: List<List<u64>>,

  // The patterns of the essential switches, and a row that marks those that aren't empty. Both are
  // left out if there are too few shortcuts for the transform.
  patterns: List<u16> = [],
  touched: List<u64> = [],

  // No set of the transform's shortcuts changes fewer switches than this, counting its own. It's
  // left at 0 on a small board.
  least_changed: Int = 0,
}

// Says whether a redundant switch does the work of two or more essential ones.
pub fn is_compound(equivalent: [u64]) -> Bool { bits.count(equivalent) >= 2 }

// Says whether the next redundant switch is a shortcut, and if so adds it to the earlier ones. Two
// switches flip the same lamps just if they stand for the same essential ones.
pub fn could_help(equivalent: [u64], edit earlier: Set<List<u64>>) -> Bool {
  is_compound(equivalent) and earlier.add(equivalent)
}

// Takes what each redundant switch stands for, in order.
pub fn Shortcuts.among(equivalents: [List<u64>]) -> Shortcuts {
  var useful = List<List<u64>>(), earlier = Set<List<u64>>()
  for equivalent in equivalents {
    if useful.size == most_needed { break }
    if could_help(equivalent, edit earlier) { useful.push(equivalent) }
  }

  if useful.size < least_transformed { return Shortcuts { equivalents: useful } }

  count = min(useful.size, most_transformed)
  no_presses = List.filled(useful[0].size, u64(0))
  var touched = copy no_presses
  for equivalent in useful[..count] {
    for word, parts in equivalent { touched[word] |= parts }
  }

  patterns = patterns_of(useful[..count], touched.size)
  var shortcuts = Shortcuts { equivalents: useful, patterns, touched }

  // This takes as long as a search, which on a small board is longer than all the rest of loading.
  if no_presses.size > bits.line_words {
    shortcuts.least_changed = shortcuts.best_change(no_presses, count)
  }

  shortcuts
}

simd fn patterns_of(equivalents: [List<u64>], word_count: Size) -> List<u16> {
  require equivalents.size <= most_transformed

  simd512.enable()
  var patterns = List.filled(word_count * 64, u16(0))
  for shortcut, equivalent in equivalents {
    own_bit = u16(1) << shortcut
    for word in 0..word_count {
      edit some_patterns = patterns.chunk(word, 64)
      parts = equivalent[word]
      for bit in 0..64 {
        some_patterns[bit] |= if ((parts >> bit) & 1) == 1 { own_bit } else { 0 }
      }
    }
  }

  patterns
}

// Says whether a search that combines `effort` shortcuts tries all that there are.
pub fn Shortcuts.are_within(self, effort: Size) -> Bool { are_covered(@equivalents.size, effort) }

pub fn are_covered(count: Size, effort: Size) -> Bool { count <= min(effort, most_combined) }

fn Shortcuts.combined(self, effort: Size) -> [List<u64>] {
  @equivalents.first_items(min(effort, most_combined))
}

// Returns the length of the shortest solution that adds any of the first `effort` shortcuts.
pub simd fn Shortcuts.fewest_presses(self, hints: [u64], effort: Size) -> Size {
  simd512.enable()
  combined = @combined(effort)
  inner_count = if combined.size >= least_transformed {
    min(combined.size, most_transformed)
  } else {
    0
  }

  outer = combined[inner_count..]

  // In a Gray code's order, each set of the outer shortcuts differs from the last by a single one.
  var presses = hints.list(), fewest = Int.max_value()
  for index in 0..1 << outer.size {
    if index > 0 { bits.xor_into(edit presses, outer[index.trailing_zeros()]) }

    length = bits.count(presses) + (index ^ (index >> 1)).count_ones()
    fewest = min(fewest, length)

    // To save a press, most of the switches that a set changes have to be pressed already.
    if inner_count > 0 and 2 * bits.count_shared(presses, @touched) > @least_changed {
      fewest = min(fewest, length + @best_change(presses, inner_count))
    }
  }

  fewest
}

// Returns the shortcuts that `fewest_presses` adds, by their places in the list. Of several such
// sets, it's the one with the lowest number.
//
// A shortcut is needed if those before it can't do as well. Each of these searches is half the size
// of the last, so together they take about as long as the first.
pub fn Shortcuts.best_set(self, hints: [u64], effort: Size) -> List<Int> {
  var presses = hints.list(), fewest = @fewest_presses(hints, effort), chosen = List<Int>()
  for at, equivalent in reverse @combined(effort) {
    if bits.count(presses) == fewest { break }
    if @fewest_presses(presses, at) > fewest {
      chosen.push(at)
      bits.xor_into(edit presses, equivalent)
      fewest -= 1
    }
  }

  chosen
}

// Returns the least that the number of presses changes by, when one or more of the first `count`
// shortcuts are added to the hints. It's negative if that saves presses.
//
// A set's score is the number of switches that end up not pressed, less the number that are.
simd fn Shortcuts.best_change(self, hints: [u64], count: Size) -> Int {
  require least_transformed <= count <= most_transformed

  simd512.enable()
  var scores = List.filled((1 << count) / lanes, no_scores)
  for word, touched in @touched {
    (patterns, pressed) = (@patterns.chunk(word, 64), hints[word])
    bits.each_in_word(touched, bit => add_switch(edit scores, patterns[bit], (pressed >> bit) & 1))
  }

  // A shortcut's own press counts too.
  for shortcut in 0..count { add_switch(edit scores, u16(1) << shortcut, 0) }

  // `signs` has done four of the stages. Each pass does up to four more, and the last does four.
  var span: Size = 1
  while span * 16 < scores.size {
    if span * 16 * 16 <= scores.size {
      transform_pass<16>(edit scores, span)
      span *= 16
    } else if span * 16 * 4 <= scores.size {
      transform_pass<4>(edit scores, span)
      span *= 4
    } else {
      transform_pass<2>(edit scores, span)
      span *= 2
    }
  }

  empty_score = bits.count(@touched) + count - 2 * bits.count_shared(hints, @touched)
  (empty_score - best_after_last_pass(scores)) / 2
}

// Shortcuts that are beyond this search are dropped from the pattern.
inline fn add_switch(edit scores: [Scores], pattern: u16, pressed: u64) {
  added = signs[Int(pattern % lanes) + Int(pressed) * lanes]
  edit sums = scores[Int(pattern / lanes) & (scores.size - 1)]
  for lane in 0..lanes { sums[lane] += added[lane] }
}

// Transforms each group of `n` items that are `span` apart.
inline fn transform_pass<n>(edit scores: [Scores], span: Size) {
  for block in 0..scores.size / (span * n) {
    for offset in 0..span {
      first = block * span * n + offset
      group = transformed<n>(scores, first, span)
      for at in 0..n { scores[first + at * span] = group[at] }
    }
  }
}

// Returns the highest score of a set that isn't empty.
inline fn best_after_last_pass(scores: [Scores]) -> Int {
  span = scores.size / 16
  var best = [-F32.infinity(); lanes]
  for first in 0..span {
    var group = transformed<16>(scores, first, span)
    for lane in 0..lanes {
      group[0][lane] = if first + lane == 0 { -F32.infinity() } else { group[0][lane] }
    }

    // As a tournament, these don't each wait for the one before.
    for at in reverse 1..16 { keep_higher(edit group[(at - 1) / 2], copy group[at]) }
    keep_higher(edit best, group[0])
  }

  var highest = best[0]
  for score in best {
    highest = if score > highest { score } else { highest }
  }

  highest.to_int() else panic("a score isn't a number")
}

inline fn keep_higher(edit best: Scores, scores: Scores) {
  for lane in 0..lanes {
    best[lane] = if best[lane] > scores[lane] { best[lane] } else { scores[lane] }
  }
}

inline fn transformed<n>(scores: [Scores], first: Size, span: Size) -> [Scores; n] {
  var group = [no_scores; n]
  for at in 0..n { group[at] = scores[first + at * span] }

  for stage in 0..4 {
    for low in 0..n {
      high = low | (1 << stage)
      if low < high < n {
        for lane in 0..lanes {
          (a, b) = (group[low][lane], group[high][lane])
          (group[low][lane], group[high][lane]) = (a + b, a - b)
        }
      }
    }
  }

  group
}
