fn wiring_of(board: Board) -> List<List<Int>> {
  List.filled_by(board.switch_count(), switch => board.lamps_of(switch))
}

test "a grid's switches stop at its edges" {
  expect wiring_of(grid(3, 2))
    == [[0, 1, 3], [0, 1, 2, 4], [1, 2, 5], [0, 3, 4], [1, 3, 4, 5], [2, 4, 5]]
}

expect torus(4, 3).lamps_of(0) == [0, 1, 3, 4, 8]
expect torus(2, 2).lamps_of(3) == [1, 2, 3]
expect wiring_of(ring(4)) == [[0, 1, 3], [0, 1, 2], [1, 2, 3], [0, 2, 3]]
expect crosses(4, 3).lamps_of(6) == [2, 4, 5, 6, 7, 10]

test "boards can be narrow or empty" {
  width = each(0..4)
  height = each(0..4)
  for board in [grid(width, height), torus(width, height), crosses(width, height)] {
    expect board.lamp_count == width * height and board.switch_count() == width * height
  }
}

test "a tangle has the shape that was asked for, and its seed repeats it" (seed: Int) {
  board = tangle(20, 7, 3, seed)
  expect board.lamp_count == 20 and board.switch_count() == 7
  expect wiring_of(board).all(lamps => lamps.size == 3)
  expect wiring_of(board) == wiring_of(tangle(20, 7, 3, seed))
}

expect wiring_of(tangle(20, 7, 3, 1)) != wiring_of(tangle(20, 7, 3, 2))
