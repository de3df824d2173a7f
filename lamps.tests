test "a board remembers its wiring" {
  board = Board.new(70, [[69, 0, 64], [], [1]])
  expect board.lamp_count == 70 and board.switch_count() == 3
  expect board.lamps_of(0) == [0, 64, 69]
  expect board.lamps_of(1).is_empty()
}

test "a switch can't be wired to a lamp that isn't there" {
  lamp = each(-1, 3, Int.max_value(), Int.min_value())
  expect Board.new(3, [[0], [1, lamp]]) fails WiringError.unknown_lamp(1, lamp)
}

test "a switch can't list a lamp twice" {
  expect Board.new(3, [[2], [2, 1, 2]]) fails WiringError.repeated_lamp(1, 2)
}

test "of the mistakes on a large board, the first is the one that's reported" {
  var switches = List.filled(120, List.filled_by(100, lamp => Int(lamp)))
  switches[119][0] = -1
  switches[40][90] = each(100, 7)
  switches[40][50] = 60
  expect Board.new(100, switches) fails WiringError.repeated_lamp(40, 60)

  switches[40][55] = 100
  expect Board.new(100, switches) fails WiringError.unknown_lamp(40, 100)
}

expect "{WiringError.unknown_lamp(1, 7)}" == "switch 1 lists lamp 7, which isn't on the board"
expect "{WiringError.repeated_lamp(1, 2)}" == "switch 1 lists lamp 2 twice"

test "a position is solved, or found to be impossible" {
  board = Board.new(3, [[0, 1], [1, 2]])
  expect board.solve([2, 0]) == [0, 1] and board.is_solvable([2, 0])
  expect board.solve([1]) is none and not board.is_solvable([1])
  expect board.solve([]) is some([])
}

test "a lamp that a position lists twice is just lit" {
  expect Board.new(1, [[0]]).solve([0, 0]) == [0]
}

test "a position can't have a lamp that isn't there" {
  lamp = each(-1, 3, Int.max_value())
  board = Board.new(3, [[0]])
  expect board.solve([0, lamp]) fails UnknownLamp { lamp }
  expect board.is_solvable([0, lamp]) fails UnknownLamp { lamp }
}

expect "{UnknownLamp { lamp: 7 }}" == "lamp 7 isn't on the board"

test "hints lead back from a wrong press" {
  var game = Board.new(3, [[0], [0, 1], [1, 2]]).start([1])
  expect game.hint() == 0 and game.hints_left() == 2
  game.press(2)
  expect game.lit_lamps() == [2] and game.is_lit(2) and not game.is_lit(1)
  for switch in 0..3 {
    expect game.hint() == switch and not game.is_solved()
    game.press(switch)
  }

  expect game.is_solved() and game.hint() is none
}

test "a game starts only from a position that can be solved" {
  board = Board.new(2, [[0, 1]])
  expect board.start([0]) fails Impossible { stuck_lamps: [0, 1] }
  expect board.start([2]) fails UnknownLamp { lamp: 2 }
}

test "pressing a switch that isn't there changes nothing" {
  switch = each(-1, 1, Int.max_value())
  var game = Board.new(2, [[0, 1]]).start([0, 1])
  expect game.press(switch) fails UnknownSwitch { switch }
  expect game.lit_lamps() == [0, 1] and game.hint() == 0
}

test "a copy of a game is played separately" {
  saved = Board.new(1, [[0]]).start([0])
  var game = copy saved
  game.press(0)
  expect game.is_solved() and not saved.is_solved()
}

test "a board with no lamps is always solved, and has no lamp to set and no par to deal" {
  board = Board.new(0, [[], []])
  var game = board.start([])
  expect game.is_solved()
  game.press(1)
  expect game.is_solved() and game.difficulty(0) == :exactly(0)
  expect game.route(0) == Route { switches: [], is_shortest: true }
  expect game.set_lamp(0, lit: each(true, false)) fails UnknownLamp { lamp: 0 }
  expect board.deal_par(1, 1) fails NoSuchPuzzle { presses: 1, max_presses: 0 }
}

expect "{UnknownSwitch { switch: 7 }}" == "switch 7 isn't on the board"
expect "{Impossible { stuck_lamps: [0, 1] }}" == "no presses turn off all of the lamps [0, 1]"
