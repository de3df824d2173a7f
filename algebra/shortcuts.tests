import random { Rng }
import ../reference/plain
import ../reference/wirings

fn row_of(ranks: [Int], essential_count: Size) -> List<u64> {
  bits.row_of(ranks, essential_count) else panic("a rank is too large")
}

fn expect_plain_search(essential_count: Size, solution: [Int], sums: [List<Int>], effort: Size) {
  shortcuts = Shortcuts.among(sums.map(sum => row_of(sum, essential_count)))
  useful = sums.filter(sum => sum.size >= 2)
  expect shortcuts.are_within(effort) == (useful.size <= effort)
  expect shortcuts.fewest_presses(row_of(solution, essential_count), effort)
    == plain.fewest_with(essential_count, solution, useful.first_items(effort))
}

fn small_sums(essential_count: Size, count: Size, edit rng: Rng) -> List<List<Int>> {
  List.filled_by(count, _ => Set.of(wirings.numbers_below(essential_count, 5, edit rng)).keys())
}

test "every size of transform agrees with trying each set" {
  var rng = random.new(1)
  sums = small_sums(70, 20, edit rng)
  expect_plain_search(70, wirings.subset(70, 0.7, edit rng), sums, each(0..=17))
}

test "scores are exact on a very large board" {
  var rng = random.new(2)
  solution = wirings.subset(70_001, each(0.0, 1.0), edit rng)
  expect_plain_search(70_001, solution, small_sums(70_001, 9, edit rng), 9)
}

test "more shortcuts than can be combined are never all tried" {
  pair = row_of([0, 1], 2)
  expect Shortcuts.among(List.filled(62, pair)).are_within(62)
  expect not Shortcuts.among(List.filled(each(63, 64), pair)).are_within(62)
}

// Each shortcut stands for five switches of its own, so it saves a press once four are pressed.
test "a search isn't skipped when it could only just save a press" {
  sums = List.filled_by(8, shortcut => List.filled_by(5, at => shortcut * 5 + at))
  expect_plain_search(600, sums[2].first_items(each(0..=5)), sums, 16)
}
