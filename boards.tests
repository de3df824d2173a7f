import ./support/readback { wiring_of }

test "a grid's switches stop at its edges" {
  expect wiring_of(grid(3, 2))
    == [[0, 1, 3], [0, 1, 2, 4], [1, 2, 5], [0, 3, 4], [1, 3, 4, 5], [2, 4, 5]]
}

expect torus(4, 3).lamps_of(0) == [0, 1, 3, 4, 8]
expect torus(2, 2).lamps_of(3) == [1, 2, 3]
expect wiring_of(ring(4)) == [[0, 1, 3], [0, 1, 2], [1, 2, 3], [0, 2, 3]]
expect crosses(4, 3).lamps_of(6) == [2, 4, 5, 6, 7, 10]

test "boards can be narrow or empty" {
  width = each(0..4)
  height = each(0..4)
  for board in [grid(width, height), torus(width, height), crosses(width, height)] {
    expect board.lamp_count == width * height and board.switch_count() == width * height
  }
}

test "a tangle has the shape that was asked for, and its seed repeats it" (seed: Int) {
  board = tangle(20, 7, 3, seed)
  expect board.lamp_count == 20 and board.switch_count() == 7
  expect wiring_of(board).all(lamps => lamps.size == 3)
  expect wiring_of(board) == wiring_of(tangle(20, 7, 3, seed))
}

expect wiring_of(tangle(20, 7, 3, 1)) != wiring_of(tangle(20, 7, 3, 2))

// A game may save just a seed, so these must never change, even if the random generator does.
test "a seed always makes the same tangle" {
  expect wiring_of(tangle(20, 4, 3, 1)) == [[10, 12, 14], [4, 7, 14], [1, 8, 17], [11, 18, 19]]
  expect wiring_of(tangle(20, 4, 3, -2)) == [[12, 17, 19], [9, 15, 19], [0, 5, 7], [4, 12, 19]]
  expect tangle(700, 700, 8, 1).lamps_of(699) == [39, 92, 171, 265, 448, 544, 563, 651]
}
