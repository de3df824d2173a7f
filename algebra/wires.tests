type Lamp = Int where -1 <= it <= 70

test "lamps are kept if they're on the board and distinct, however many there are" (
  drawn: List<Lamp>,
  is_tidied: Bool,
) {
  lamps = if is_tidied { Set.of(drawn).keys().filter(lamp => 0 <= lamp < 70) } else { drawn }
  is_wirable = lamps.all(lamp => 0 <= lamp < 70) and Set.of(lamps).size == lamps.size
  expect (Wires.of(lamps, 70) is not none) == is_wirable

  wires = Wires.of(lamps, 70) else return
  var row = bits.zeros(70)
  wires.flip_in(edit row)
  expect wires.lamps() == lamps.sorted() and bits.numbers_in(row) == lamps.sorted()
}
