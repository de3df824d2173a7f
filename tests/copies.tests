import ../boards
import ../lamps { Board, Route, TooManyShortcuts }

fn shortest(take switches: List<Int>) -> Route { Route { switches, is_shortest: true } }

// A square grid whose switch n has become 2n and 2n + 1.
fn doubled_grid(side: Size) -> Board {
  grid = boards.grid(side, side)
  Board.new(grid.lamp_count, List.filled_by(grid.switch_count() * 2, at => grid.lamps_of(at / 2)))
}

test "copies of switches don't spoil a rating or a route" {
  board = doubled_grid(19)
  presses = List.filled_by(10, at => 684 + at * 4)
  var game = board.start([])
  for switch in presses { game.press(switch) }

  game = board.start(game.lit_lamps())
  expect game.lit_lamps().size == 20 and game.hints_left() == 126
  expect game.difficulty() == :exactly(10)
  expect game.route() == shortest(presses)
}

test "copies of switches don't count against a deal by par" {
  board = doubled_grid(19)
  var game = board.deal_par(10, 1)
  expect game.lit_lamps().size == 41
  expect game.route() == shortest([64, 116, 296, 298, 392, 424, 434, 528, 530, 654])
  expect board.deal_par(10, 1, 15) fails TooManyShortcuts { shortcuts: 16 }
}

test "a board with copies deals the puzzle that it always has, at any effort that covers it" {
  board = doubled_grid(5)
  var game = board.deal_par(6, 7, each(16, 2))
  expect game.lit_lamps() == [2, 4, 7, 9, 21]
  expect game.route() == shortest([6, 16, 36, 44, 46, 48])
  expect board.deal_par(6, 7, 1) fails TooManyShortcuts { shortcuts: 2 }
}
