// Boards with few positions, however many switches they have.

import random
import ./helpers { shortest }
import ../boards
import ../lamps { Board, NoPuzzleFound, Route, TooManyShortcuts }
import ../reference/plain
import ../reference/wirings { Style }
import ../support/readback { wiring_of }

test "an effort that reaches a tiny board's most presses deals by par" {
  board = boards.tangle(10, 50, 3, 1)
  expect board.max_presses() == 10
  for effort in [16, 10, 35] {
    var game = board.deal_par(3, 1, effort)
    expect game.lit_lamps() == [0, 2, 3, 5, 7, 8, 9]
    expect game.difficulty(effort) == :exactly(3) and game.route(effort) == shortest([1, 27, 33])
  }

  expect board.deal_par(3, 1, 9) fails TooManyShortcuts { shortcuts: 31 }
}

test "a tiny board's route is the first shortest one, and a par that it lacks isn't found" {
  board = boards.tangle(10, 50, 3, 1)
  var game = board.start([0])
  expect game.difficulty() == :exactly(3) and game.route() == shortest([0, 11, 30])
  expect board.deal_par(5, 1) fails NoPuzzleFound { par: 5 }
}

test "16 lamps are rated exactly, among thousands of switches" {
  board = boards.tangle(16, 5000, 5, 1)
  var one = board.start([0]), all = board.start(List.filled_by(16, lamp => Int(lamp)))
  expect one.difficulty() == :exactly(3) and one.route() == shortest([0, 6, 4416])
  expect all.difficulty() == :exactly(4) and all.route() == shortest([0, 1, 5, 3684])
}

test "16 lamps are dealt by par from an effort of 16, and the way is remembered at none" {
  board = boards.tangle(16, 5000, 5, 1)
  expect board.deal_par(3, 1, 15) fails TooManyShortcuts { shortcuts: 2976 }

  var game = board.deal_par(3, 1, 16)
  expect game.lit_lamps() == [0, 3, 4, 6, 7, 8, 15]
  expect game.route(0) == shortest([0, 40, 2139])
}

test "a tiny board's shortest route is remembered at less effort, but isn't known to be shortest" {
  var game = boards.tangle(10, 50, 3, 1).start([0, 1, 2, 3, 4, 5, 6, 7, 8, 9])
  expect game.difficulty(0) == :at_most(8) and game.difficulty(9) == :at_most(4)
  expect game.difficulty(10) == :exactly(4)
  expect game.route(0) == Route { switches: [1, 2, 3, 5, 6, 7, 8, 10], is_shortest: false }
  expect game.route(10) == shortest([0, 1, 9, 13])
  expect game.route(0) == Route { switches: [0, 1, 9, 13], is_shortest: false }
}

// With four shortcuts they're combined, and with five the board has a table.
test "the same effort covers a board of four lamps, with four shortcuts or with five" {
  (shortcuts, route) = each((4, shortest([4, 6])), (5, shortest([3, 8])))
  switches: List<List<Int>> = [[0], [1], [2], [3], [0, 1], [1, 2], [2, 3], [0, 3], [0, 1, 2]]
  board = Board.new(4, switches[..4 + shortcuts])
  var game = board.start([0, 1, 2, 3])
  expect game.difficulty(3) == :at_most(2) and game.difficulty(4) == :exactly(2)
  expect game.route(4) == route
  expect board.deal_par(2, 1, 3) fails TooManyShortcuts { shortcuts }
}

type Count = Int where 1 <= it <= 8
type Many = Int where 1 <= it <= 90

test "at an effort of its most presses, every position of a tiny board gets the true answers" (
  style: Style,
  lamp_count: Count,
  switch_count: Many,
  seed: Int,
) {
  var rng = random.new(seed)
  switches = wirings.wiring(style, lamp_count, switch_count, edit rng)
  board = Board.new(lamp_count, switches)
  effort = board.max_presses()
  solution_of = plain.all_shortest(lamp_count, switches)
  for lit, best in solution_of {
    var game = board.start(lit)
    expect game.difficulty(effort) == :exactly(best.size) and game.route(effort) == shortest(best)
  }

  // The search may give up on a par, but it's never refused for its shortcuts.
  if effort == 0 { return }
  par = rng.between(1, effort)
  dealt = board.deal_par(par, seed, effort) catch NoPuzzleFound(_) { return }
  expect solution_of.get(dealt.lit_lamps())?.size == par
}

// Only a few of these boards' 2,000 lamps are wired.
test "it's the most presses that count, and no more than 16 of them" {
  most = each(15, 16, 17)
  tangle = boards.tangle(most, 200, 3, 1)
  board = Board.new(2000, wiring_of(tangle).map(lamps => lamps.map(lamp => lamp * 100)))
  expect board.max_presses() == most

  game = board.deal(9, 1)
  expect game.difficulty(most - 1) is :at_most(_)
  expect (game.difficulty(most) is :exactly(_)) == (most <= 16)
  expect board.deal_par(3, 1, most - 1) fails TooManyShortcuts { .. }
  if most > 16 {
    expect board.deal_par(3, 1, 1000) fails TooManyShortcuts { .. }
  }
}

fn dealt_by_four_seeds(board: Board, par: Int) -> List<List<Int>> {
  List.filled_by(4, seed => board.deal_par(par, seed).lit_lamps() catch NoPuzzleFound(_) { [] })
}

// These were first dealt by combining shortcuts, at an effort of 62. An empty list is a refusal.
test "a tiny board's seeds deal the puzzles that they always have" {
  expect dealt_by_four_seeds(boards.tangle(16, 36, 5, 1), 6) == [
    [4, 7, 9, 11, 12, 13, 14, 15],
    [1, 2, 3, 6, 7, 8, 12, 15],
    [0, 1, 3, 5, 6, 9, 10, 11, 12, 13],
    [4, 5, 6, 10],
  ]
  expect dealt_by_four_seeds(boards.tangle(12, 30, 3, 2), 6)
    == [[], [], [], [0, 1, 2, 4, 5, 6, 7, 9, 10, 11]]
  expect dealt_by_four_seeds(boards.tangle(6, 40, 3, 2), 3)
    == [[1, 2, 3, 4, 5], [3, 4, 5], [1, 3, 4], [0]]
}
