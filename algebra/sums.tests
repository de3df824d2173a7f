import random
import ../reference/wirings

fn expect_picked_sources(picks: [u64]) {
  var rng = random.new(1)
  var sources = [blank_line; 64]
  for edit source in sources { source = wirings.line(edit rng) }

  targets = Targets.among(List.filled_by(picks.size, row => Size(row)), row => picks[row])

  var lines = List.filled(picks.size, sources[0])
  Batch.of(targets).add_to(edit lines, sources)
  for row, line in lines {
    var expected = copy sources[0]
    for bit in 0..64 {
      if bits.has(picks, row * 64 + bit) { bits.xor_line(edit expected, sources[bit]) }
    }

    expect line == expected
  }
}

test "a target gets the sources that it picks, whether or not a table is worth filling" {
  var rng = random.new(2)
  expect_picked_sources(List.filled_by(each(1, 5, 40), row => if row % 4 == 3 {
    0
  } else {
    rng.next()
  }))
}

test "so do targets that pick alike, whether or not there's room for all of their sums" {
  var rng = random.new(3)
  kinds = List.filled_by(each(1, 127, 128), _ => rng.next())
  expect_picked_sources(List.filled_by(300, row => kinds[row % kinds.size]))
}
