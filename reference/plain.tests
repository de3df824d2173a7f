import ./wirings { lamps_in }

expect after_presses(3, [[0, 1], [1, 2]], [0], [0, 1, 0]) == [0, 1, 2]

test "the earliest switches are the ones that get pressed" {
  expect solve(2, [[0], [0], [1], [0, 1]], [0, 1]) == [0, 2]
}

test "a redundant switch is a sum of the earliest ones" {
  expect sums_of_earlier(2, [[0], [0], [], [1], [0, 1]]) == [none, [0], [], none, [0, 3]]
}

expect shortest(3, [[0], [1], [2], [1, 2], [0, 1]], [0, 1, 2]) == [0, 3]
expect solutions_with([0], [2], [none, none, [0, 1]]) == [[0], [1, 2]]
expect fewest_with(4, [0, 1, 2], [[0, 1]]) == 2
expect stuck_lamps(4, [[0, 1], [2, 3]], [1, 2]) == [0, 1]
expect stuck_lamps(4, [[0, 1], [2, 3]], [2, 3]) is none

test "elimination agrees with trying everything, on every board of three lamps and switches" {
  for wiring in 0..512 {
    switches = [lamps_in(wiring), lamps_in(wiring >> 3), lamps_in(wiring >> 6)]
    for position in 0..8 {
      lit = lamps_in(position)
      solution = solve(3, switches, lit)
      expect (solution is none) == (fewest_presses(3, switches, lit) is none)
      if solution is some(presses) { expect after_presses(3, switches, lit, presses).is_empty() }
    }
  }
}
