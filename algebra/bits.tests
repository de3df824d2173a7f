test "a row is a whole number of lines" {
  expect [0, 1, 512, 513].map(bit_count => zeros(bit_count).size) == [0, 8, 8, 16]
}

type Number = Int where 0 <= it < 130

test "a row has the numbers that it's made of, in any order" (numbers: List<Number>) {
  row = row_of(numbers.map(number => Int(number)), 130) else panic("they're in range")
  expect row.size == zeros(130).size
  expect numbers_in(row) == Set.of(numbers).keys().map(number => Int(number)).sorted()
}

test "a number that's out of range is noticed wherever it is in the list" {
  var numbers = List.filled(70, 0)
  numbers[each(0..70)] = each(-1, 130, Int.min_value(), Int.max_value())
  expect row_of(numbers, 130) is none
}

test "flipped bits are found again, on both sides of a word's edge" {
  var row = zeros(2000)
  for bit in [1999, 64, 5, 63, 0, 5] { flip(edit row, bit) }
  expect numbers_in(row) == [0, 63, 64, 1999] and count(row) == 4
  expect has(row, 63) and not has(row, 5)
}

test "exclusive-or works on every bit" (pairs: List<(u64, u64)>) {
  before = pairs.map(pair => pair.0)
  source = pairs.map(pair => pair.1)
  var target = copy before
  xor_into(edit target, source)
  for bit in 0..pairs.size * 64 {
    expect has(target, bit) == (has(before, bit) != has(source, bit))
  }
}
