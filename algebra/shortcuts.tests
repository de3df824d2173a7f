import random { Rng }
import ../reference/plain
import ../reference/wirings

fn row_of(ranks: [Int], essential_count: Size) -> List<u64> {
  bits.row_of(ranks, essential_count) else panic("a rank is too large")
}

// Takes what each of some redundant switches stands for.
fn shortcuts_among(sums: [List<Int>], essential_count: Size) -> Shortcuts {
  Shortcuts.among(sums.map(sum => Effect.redundant(row_of(sum, essential_count))))
}

fn expect_plain_search(essential_count: Size, hints: [Int], sums: [List<Int>], effort: Size) {
  shortcuts = shortcuts_among(sums, essential_count)
  sorted_sums = sums.map(sum => some(sum.sorted()))
  expected = plain.shortcuts(sorted_sums)
  expect shortcuts.are_within(effort) == (expected.size <= effort)
  fewest = plain.fewest_with(essential_count, hints, expected.first_items(effort))
  expect shortcuts.fewest_presses(row_of(hints, essential_count), effort) == fewest

  chosen = shortcuts.best_set(row_of(hints, essential_count), effort)
  rest =
    plain.without_pairs(essential_count, hints.list() + chosen.flat_map(switch => sums[switch]))
  allowed = plain.shortcut_switches(sorted_sums).first_items(effort)
  expect chosen.all(switch => allowed.has(switch)) and chosen.size + rest.size == fewest
}

fn small_sums(essential_count: Size, count: Size, edit rng: Rng) -> List<List<Int>> {
  List.filled_by(count, _ => Set.of(wirings.numbers_below(essential_count, 5, edit rng)).keys())
}

test "every size of transform agrees with trying each set" {
  var rng = random.new(1)
  sums = small_sums(70, 20, edit rng)
  expect_plain_search(70, wirings.subset(70, 0.7, edit rng), sums, each(0..=17))
}

test "scores are exact on a very large board" {
  var rng = random.new(2)
  hints = wirings.subset(70_001, each(0.0, 1.0), edit rng)
  expect_plain_search(70_001, hints, small_sums(70_001, 9, edit rng), 9)
}

test "more shortcuts than can be combined are never all tried" {
  pairs = separate_sums(64, 2)
  effort = each(62, 63, 1000)
  expect shortcuts_among(pairs[..62] + pairs[..62], 128).are_within(effort)
  expect not shortcuts_among(pairs[..each(63, 64)], 128).are_within(effort)
}

// Each of these shortcuts stands for `size` switches of its own.
fn separate_sums(count: Size, size: Size) -> List<List<Int>> {
  List.filled_by(count, shortcut => List.filled_by(size, at => shortcut * size + at))
}

// A shortcut for four switches saves a press once three are pressed, and one for five needs four.
test "a search isn't skipped when it could only just save a press" {
  sums = separate_sums(8, each(4, 5))
  expect_plain_search(600, sums[2].first_items(each(0..=5)), sums, 16)
}

// The one that helps is also the smallest, so it alone decides whether a search can be skipped.
test "any one shortcut is found, when it's the only one that helps" {
  helpful = each(0..30)
  var sums = separate_sums(30, 7)
  sums[helpful].truncate(2)
  shortcuts = shortcuts_among(sums, 600)
  hints = row_of(sums[helpful], 600)
  expect shortcuts.fewest_presses(hints, helpful) == 2
  expect shortcuts.fewest_presses(hints, max(helpful + 1, 16)) == 1
}

// The last shortcut is beyond the transform. It presses the first one's switches, which weren't.
test "two shortcuts are found that only help together" {
  var sums = separate_sums(16, 5)
  sums.push(sums[0] + [100, 101, 102])
  shortcuts = shortcuts_among(sums, 600)
  expect shortcuts.fewest_presses(row_of([100, 101, 102], 600), 17) == 2
}
