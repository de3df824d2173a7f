// Says which switches are shortcuts, and finds how short a solution can be with the best set of
// them.
//
// A *shortcut* is a redundant switch that could save a press. The other redundant switches do
// nothing, or are copies of an earlier switch.
//
// A set of shortcuts is a number, with a bit for each. Every essential switch has a *pattern*,
// which is the set of those that it's part of, and choosing a set toggles it if the two share an
// odd number. So the lengths for all of the sets are the Walsh-Hadamard transform of the patterns,
// which takes 16 additions for each, however large the board is.

import cpu/simd512
import ./bits
import ./hints { Effect }

// No search combines more, since an Int couldn't count their sets.
const most_combined = 62

// To tell when a search is incomplete, it's enough to know of one more than can be combined.
const most_needed = most_combined + 1

// One transform covers this many shortcuts. With too few, it's quicker to count each set's presses.
const most_transformed = 16
const least_transformed = 8

// The scores of 16 sets, which differ in their lowest four bits. A score is a whole number, and no
// further from zero than the number of essential switches and shortcuts. So F32s are exact on any
// board that fits in memory, since 2^24 essential switches would take 32 TB.
const lanes = 16
type Scores = [F32; lanes]
const no_scores: Scores = [0.0; lanes]

// The transform of each pattern below 16, and then of the same for a switch that's pressed.
const signs: [Scores; 2 * lanes] = all_signs()

fn all_signs() -> [Scores; 2 * lanes] {
  var all = [no_scores; 2 * lanes]
  for at, edit scores in all {
    for set in 0..lanes {
      scores[set] = if (at & (set | lanes)).count_ones() % 2 == 0 { 1.0 } else { -1.0 }
    }
  }

  all
}

// A switch, and the essential switches that it stands for.
data Shortcut { switch: Int, equivalent: List<u64> }

// A board's first shortcuts, up to as many as a search needs to know of.
pub type Shortcuts {
  list: List<Shortcut>,

  // The patterns of the essential switches, and a row that marks those that aren't empty. Both are
  // left out if there are too few shortcuts for the transform.
  patterns: List<u16> = [],
  touched: List<u64> = [],

  // No set of the transform's shortcuts changes fewer switches than this, counting its own. It's
  // left at 0 on a small board.
  least_changed: Int = 0,
}

// Says whether a redundant switch does the work of two or more essential ones.
pub fn is_compound(equivalent: [u64]) -> Bool { bits.count(equivalent) >= 2 }

// Returns the first `limit` shortcuts' switches, in ascending order. Two switches flip the same
// lamps just if they stand for the same essential ones.
fn first_among(effects: [Effect], limit: Size) -> List<Int> {
  claim result.size == limit or are_all(effects, result)

  var switches = List<Int>(), earlier = Set<List<u64>>()
  for switch, effect in effects {
    invariant bits.is_ascending(switches) and every each: Int {
      switches.has(each) == (each < switch and is_shortcut(effects, each))
    }

    invariant every parts: List<u64> {
      earlier.has(parts) == any each in 0..switch { is_compound_of(effects, each, parts) }
    }

    if switches.size == limit { break }
    if effect is :redundant(equivalent) and is_compound(equivalent) and earlier.add(equivalent) {
      switches.push(switch)
    }
  }

  switches
}

pub fn count_among(effects: [Effect]) -> Size { first_among(effects, effects.size).size }

// Takes the effect of each of a board's switches.
pub fn Shortcuts.among(effects: [Effect]) -> Shortcuts {
  claim result.are_first_of(effects)

  list = first_among(effects, most_needed).map(switch => {
    :redundant(equivalent) = effects[switch] else panic("a shortcut is essential")
    Shortcut { switch, equivalent }
  })

  if list.size < least_transformed { return Shortcuts { list } }

  count = min(list.size, most_transformed)
  no_presses = List.filled(list[0].equivalent.size, u64(0))
  var touched = copy no_presses
  for shortcut in list[..count] {
    for word, parts in shortcut.equivalent { touched[word] |= parts }
  }

  patterns = patterns_of(list[..count], touched.size)
  var shortcuts = Shortcuts { list, patterns, touched }

  // This takes as long as a search, which on a small board is longer than all the rest of loading.
  if no_presses.size > bits.line_words {
    shortcuts.least_changed = shortcuts.best_change(no_presses, count)
  }

  shortcuts
}

simd fn patterns_of(shortcuts: [Shortcut], word_count: Size) -> List<u16> {
  require shortcuts.size <= most_transformed

  simd512.enable()
  var patterns = List.filled(word_count * 64, u16(0))
  for at, shortcut in shortcuts {
    own_bit = u16(1) << at
    for word in 0..word_count {
      edit some_patterns = patterns.chunk(word, 64)
      parts = shortcut.equivalent[word]
      for bit in 0..64 {
        some_patterns[bit] |= if ((parts >> bit) & 1) == 1 { own_bit } else { 0 }
      }
    }
  }

  patterns
}

pub fn Shortcuts.switches(self) -> List<Int> { @list.map(shortcut => shortcut.switch) }

// Says whether a search that combines `effort` shortcuts tries all that there are.
pub fn Shortcuts.are_within(self, effort: Size) -> Bool { @list.size <= min(effort, most_combined) }

fn Shortcuts.combined(self, effort: Size) -> [Shortcut] {
  @list.first_items(min(effort, most_combined))
}

// Returns the length of the shortest solution that adds any of the first `effort` shortcuts.
pub simd fn Shortcuts.fewest_presses(self, hints: [u64], effort: Size) -> Size {
  simd512.enable()
  combined = @combined(effort)
  inner_count = if combined.size >= least_transformed {
    min(combined.size, most_transformed)
  } else {
    0
  }

  outer = combined[inner_count..]

  // In a Gray code's order, each set of the outer shortcuts differs from the last by a single one.
  var presses = hints.list(), fewest = Int.max_value()
  for index in 0..1 << outer.size {
    if index > 0 {
      bits.xor_into(edit presses, outer[index.trailing_zeros()].equivalent)
    }

    length = bits.count(presses) + (index ^ (index >> 1)).count_ones()
    fewest = min(fewest, length)

    // To save a press, most of the switches that a set changes have to be pressed already.
    if inner_count > 0 and 2 * bits.count_shared(presses, @touched) > @least_changed {
      fewest = min(fewest, length + @best_change(presses, inner_count))
    }
  }

  fewest
}

// Returns the switches that `fewest_presses` adds. Of several such sets, it's the one with the
// lowest number.
//
// A shortcut is needed if those before it can't do as well. Each of these searches is half the size
// of the last, so together they take about as long as the first.
pub fn Shortcuts.best_set(self, hints: [u64], effort: Size) -> List<Int> {
  var presses = hints.list(), fewest = @fewest_presses(hints, effort), chosen = List<Int>()
  for at, shortcut in reverse @combined(effort) {
    if bits.count(presses) == fewest { break }
    if @fewest_presses(presses, at) > fewest {
      chosen.push(shortcut.switch)
      bits.xor_into(edit presses, shortcut.equivalent)
      fewest -= 1
    }
  }

  chosen
}

// Returns the least that the number of presses changes by, when one or more of the first `count`
// shortcuts are added to the hints. It's negative if that saves presses.
//
// A set's score is the number of switches that end up not pressed, less the number that are.
simd fn Shortcuts.best_change(self, hints: [u64], count: Size) -> Int {
  require least_transformed <= count <= most_transformed

  simd512.enable()
  var scores = List.filled((1 << count) / lanes, no_scores)
  for word, touched in @touched {
    (patterns, pressed) = (@patterns.chunk(word, 64), hints[word])
    bits.each_in_word(touched, bit => add_switch(edit scores, patterns[bit], (pressed >> bit) & 1))
  }

  // A shortcut's own press counts too.
  for at in 0..count { add_switch(edit scores, u16(1) << at, 0) }

  // `signs` has done four of the stages. Each pass does up to four more, and the last does four.
  var span: Size = 1
  while span * 16 < scores.size {
    if span * 16 * 16 <= scores.size {
      transform_pass<16>(edit scores, span)
      span *= 16
    } else if span * 16 * 4 <= scores.size {
      transform_pass<4>(edit scores, span)
      span *= 4
    } else {
      transform_pass<2>(edit scores, span)
      span *= 2
    }
  }

  empty_score = bits.count(@touched) + count - 2 * bits.count_shared(hints, @touched)
  (empty_score - best_after_last_pass(scores)) / 2
}

// Shortcuts that are beyond this search are dropped from the pattern.
inline fn add_switch(edit scores: [Scores], pattern: u16, pressed: u64) {
  added = signs[Int(pattern % lanes) + Int(pressed) * lanes]
  edit sums = scores[Int(pattern / lanes) & (scores.size - 1)]
  for lane in 0..lanes { sums[lane] += added[lane] }
}

// Transforms each group of `n` items that are `span` apart.
inline fn transform_pass<n>(edit scores: [Scores], span: Size) {
  for block in 0..scores.size / (span * n) {
    for offset in 0..span {
      first = block * span * n + offset
      group = transformed<n>(scores, first, span)
      for at in 0..n { scores[first + at * span] = group[at] }
    }
  }
}

// Returns the highest score of a set that isn't empty.
inline fn best_after_last_pass(scores: [Scores]) -> Int {
  span = scores.size / 16
  var best = [-F32.infinity(); lanes]
  for first in 0..span {
    var group = transformed<16>(scores, first, span)
    for lane in 0..lanes {
      group[0][lane] = if first + lane == 0 { -F32.infinity() } else { group[0][lane] }
    }

    // As a tournament, these don't each wait for the one before.
    for at in reverse 1..16 { keep_higher(edit group[(at - 1) / 2], copy group[at]) }
    keep_higher(edit best, group[0])
  }

  var highest = best[0]
  for score in best {
    highest = if score > highest { score } else { highest }
  }

  highest.to_int() else panic("a score isn't a number")
}

inline fn keep_higher(edit best: Scores, scores: Scores) {
  for lane in 0..lanes {
    best[lane] = if best[lane] > scores[lane] { best[lane] } else { scores[lane] }
  }
}

inline fn transformed<n>(scores: [Scores], first: Size, span: Size) -> [Scores; n] {
  var group = [no_scores; n]
  for at in 0..n { group[at] = scores[first + at * span] }

  for stage in 0..4 {
    for low in 0..n {
      high = low | (1 << stage)
      if low < high < n {
        for lane in 0..lanes {
          (a, b) = (group[low][lane], group[high][lane])
          (group[low][lane], group[high][lane]) = (a + b, a - b)
        }
      }
    }
  }

  group
}

// A switch stands for these essential ones, of which there are two or more.
pub spec fn is_compound_of(effects: [Effect], switch: Int, parts: [u64]) -> Bool {
  effects.get(switch) is some(:redundant(own))
    and own == parts
    and bits.count_below(own, own.size * 64) >= 2
}

pub spec fn is_shortcut(effects: [Effect], switch: Int) -> Bool {
  effects.get(switch) is some(:redundant(parts))
    and is_compound_of(effects, switch, parts)
    and every earlier in 0..switch { not is_compound_of(effects, earlier, parts) }
}

// These are all of the shortcuts, in ascending order.
pub spec fn are_all(effects: [Effect], switches: [Int]) -> Bool {
  bits.is_ascending(switches)
    and every switch: Int { switches.has(switch) == is_shortcut(effects, switch) }
}

// None is left out, unless there are too many for any search to combine.
pub spec fn Shortcuts.are_first_of(self, effects: [Effect]) -> Bool {
  @list.size == most_needed or are_all(effects, @list.map(shortcut => shortcut.switch))
}
