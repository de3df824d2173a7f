import random
import ../reference/wirings

test "each row gets the columns that were asked for, in that order" {
  var rng = random.new(1)
  row_count = each(0, 1, 65)
  strips = List.filled_by(2, _ => { List.filled_by(row_count, _ => wirings.line(edit rng)) })

  sources = List.filled_by(each(0, 70, 513), _ => Size(rng.below(2 * line_bits)))
  rows = columns(strips, row_count, sources)
  expect rows.size == row_count
  for at, row in rows {
    var expected = bits.zeros(sources.size)
    for bit, source in sources {
      if bits.has(strips[source / line_bits][at], source % line_bits) {
        bits.flip(edit expected, bit)
      }
    }

    expect row == expected
  }
}
