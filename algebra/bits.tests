test "a row is a whole number of blocks" {
  expect [0, 1, 1024, 1025].map(bit_count => zeros(bit_count).size) == [0, 16, 16, 32]
  expect padded([7, 9], 100)[..3] == [7, 9, 0]
}

fn set_bits(row: [u64]) -> List<Size> {
  var found = List<Size>()
  each_in_row(row, bit => found.push(bit))
  found
}

test "flipped bits are found again, on both sides of a word's edge" {
  var row = zeros(2000)
  for bit in [1999, 64, 5, 63, 0, 5] { flip(edit row, bit) }
  expect set_bits(row) == [0, 63, 64, 1999] and count(row) == 4
  expect has(row, 63) and not has(row, 5)
}

test "exclusive-or works on every bit" (pairs: List<(u64, u64)>) {
  before = pairs.map(pair => pair.0)
  source = pairs.map(pair => pair.1)
  var target = copy before
  xor_into(edit target, source)
  for bit in 0..pairs.size * 64 {
    expect has(target, bit) == (has(before, bit) != has(source, bit))
  }
}
