import random
import ./helpers { LowEffort, Puzzle, shortest }
import ../boards
import ../lamps { Board, NoPuzzleFound, NoSuchPuzzle, Route, TooManyShortcuts }
import ../reference/wirings { Style }
import ../support/readback { wiring_of }

// A square grid whose switch n has become 2n and 2n + 1.
fn doubled_grid(side: Size) -> Board {
  grid = boards.grid(side, side)
  Board.new(grid.lamp_count, wiring_of(grid).flat_map(lamps => List.filled(2, lamps)))
}

test "copies of a switch, and switches that do nothing, take no effort" {
  expect Board.new(2, [[0], [0], [], [1], [1]]).start([0, 1]).difficulty(0) == :exactly(2)
}

test "copies of switches don't spoil a rating or a route" {
  board = doubled_grid(19)
  presses = List.filled_by(10, at => 684 + at * 4)
  var game = board.start([])
  for switch in presses { game.press(switch) }

  game = board.start(game.lit_lamps())
  expect game.lit_lamps().size == 20 and game.hints_left() == 126
  expect game.difficulty() == :exactly(10)
  expect game.route() == shortest(presses)
}

test "copies of switches don't count against a deal by par" {
  board = doubled_grid(19)
  var game = board.deal_par(10, 1)
  expect game.lit_lamps().size == 41
  expect game.route() == shortest([64, 116, 296, 298, 392, 424, 434, 528, 530, 654])
  expect board.deal_par(10, 1, 15) fails TooManyShortcuts { shortcuts: 16 }
}

test "a board with copies deals the puzzle that it always has, at any effort that covers it" {
  board = doubled_grid(5)
  var game = board.deal_par(6, 7, each(16, 2))
  expect game.lit_lamps() == [2, 4, 7, 9, 21]
  expect game.route() == shortest([6, 16, 36, 44, 46, 48])
  expect board.deal_par(6, 7, 1) fails TooManyShortcuts { shortcuts: 2 }
}

test "a copy can be pressed, and the hint and the route are then its original" {
  var game = doubled_grid(5).start([])
  game.press(13)
  expect game.lit_lamps() == [1, 5, 6, 7, 11] and game.hint() == 12
  expect game.route() == shortest([12])
  expect game.difficulty(0) == :at_most(1) and game.difficulty(2) == :exactly(1)
  game.press(13)
  expect game.is_solved()
}

// Returns the number in a refusal for too many shortcuts, or none for any other answer.
fn shortcuts_refused(board: Board, effort: Size) -> Size? {
  _ = board.deal_par(1, 1, effort) catch e {
    return match e {
      TooManyShortcuts { shortcuts } => shortcuts
      NoSuchPuzzle(_) | NoPuzzleFound(_) => none
    }
  }

  none
}

type Count = Int where 1 <= it <= 40

test "wherever copies are listed, they change no rating, route or refusal" (
  style: Style,
  lamp_count: Count,
  switch_count: Count,
  effort: LowEffort,
  seed: Int,
) {
  var rng = random.new(seed)
  puzzle = Puzzle.draw(style, lamp_count, switch_count, :about_half, edit rng)

  // A copy may list its lamps in another order. `places` has the originals' new numbers.
  var padded = List<List<Int>>(), places = List<Int>()
  for switch, lamps in puzzle.switches {
    places.push(padded.size)
    padded.push(lamps)
    for earlier in wirings.numbers_below(switch + 1, rng.below(5), edit rng) {
      padded.push(puzzle.switches[earlier].reversed())
    }
  }

  var game = puzzle.start()
  var with_copies = Board.new(lamp_count, padded).start(puzzle.lit)
  expect with_copies.difficulty(effort) == game.difficulty(effort)
  expect shortcuts_refused(with_copies.board, effort) == shortcuts_refused(game.board, effort)

  route = game.route(effort)
  expect with_copies.route(effort)
    == Route { ..route, switches: route.switches.map(switch => places[switch]) }
}
