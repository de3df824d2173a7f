import random
import ./helpers { shortest }
import ../boards
import ../lamps { Board, NoPuzzleFound, NoSuchPuzzle, TooManyShortcuts }
import ../reference/plain
import ../reference/wirings { Style }

// Returns none if the search gives up.
fn dealt_lamps(board: Board, par: Int, seed: Int, effort: Size = 16) -> List<Int>? {
  game = board.deal_par(par, seed, effort) catch NoPuzzleFound(_) { return none }
  game.lit_lamps()
}

type Count = Int where 0 <= it <= 7

test "a small board deals just the pars that it has, and they can't be beaten" (
  style: Style,
  lamp_count: Count,
  switch_count: Count,
  seed: Int,
) {
  var rng = random.new(seed)
  switches = wirings.wiring(style, lamp_count, switch_count, edit rng)
  board = Board.new(lamp_count, switches)

  // Each position's par is the fewest presses that light it.
  var par_of = Map<List<Int>, Int>()
  for choice in 0..1 << switch_count {
    presses = plain.members_of(choice, switch_count)
    lit = plain.after_presses(lamp_count, switches, [], presses)
    par_of[lit] = min(par_of.get(lit) else presses.size, presses.size)
  }

  for par in 1..=board.max_presses() {
    if par_of.values().has(par) {
      var game = board.deal_par(par, seed)
      expect par_of.get(game.lit_lamps()) == par and game.route(0).switches.size == par
    } else {
      expect board.deal_par(par, seed) fails NoPuzzleFound { par }
    }
  }
}

type Larger = Int where 1 <= it <= 16
type Extra = Int where 0 <= it <= 2

test "a deal by par, or its refusal, is the plain version's" (
  style: Style,
  lamp_count: Larger,
  extra_switches: Extra,
  effort: Extra,
  seed: Int,
) {
  var rng = random.new(seed)
  switches = wirings.wiring(style, lamp_count, lamp_count + extra_switches, edit rng)
  board = Board.new(lamp_count, switches)
  if board.max_presses() == 0 { return }

  par = rng.between(1, board.max_presses())
  sums = plain.sums_of_earlier(lamp_count, switches)
  shortcuts = plain.shortcuts(sums).size
  if shortcuts > effort {
    expect board.deal_par(par, seed, effort) fails TooManyShortcuts { shortcuts }
  } else {
    expect dealt_lamps(board, par, seed, effort)
      == plain.deal_par(lamp_count, switches, sums, par, seed)
  }
}

test "every par of the classic board is dealt" {
  board = boards.grid(5, 5)
  for par in 1..=15 {
    for seed in 1..=100 {
      expect board.deal_par(par, seed).difficulty() == :exactly(par)
    }
  }

  for par in [16, 23] { expect board.deal_par(par, 1) fails NoPuzzleFound { par } }
  for par in [Int.min_value(), -1, 0, 24, Int.max_value()] {
    expect board.deal_par(par, 1, 0) fails NoSuchPuzzle { presses: par, max_presses: 23 }
  }
}

test "the 4 by 4 grid goes up to par 7" {
  board = boards.grid(4, 4)
  for seed in 1..=100 { expect board.deal_par(7, seed).difficulty() == :exactly(7) }
  expect board.deal_par(8, 1) fails NoPuzzleFound { par: 8 }
}

fn puzzles_reached(board: Board, par: Int, seed_count: Size) -> Size {
  Set.of(List.filled_by(seed_count, at => board.deal_par(par, at + 1).lit_lamps())).size
}

test "seeds reach every puzzle of a par, even those that need a redundant switch" {
  expect puzzles_reached(boards.grid(5, 5), 1, 1000) == 25
  expect puzzles_reached(boards.grid(4, 4), 7, 400) == 32
}

test "a par needs an effort that covers the board's shortcuts" {
  board = boards.grid(30, 30)
  expect board.deal_par(200, 1) fails TooManyShortcuts { shortcuts: 20 }
  expect board.deal_par(200, 1, 19) fails TooManyShortcuts { shortcuts: 20 }

  var game = board.deal_par(200, 1, 20)
  expect game.difficulty(20) == :exactly(200)
  expect game.route(0).switches.size == 200
}

test "a refusal counts every shortcut, even beyond what any effort covers" {
  count = each(63, 64, 500)
  board = Board.new(count + 1, wirings.fan(count) + [[]] + wirings.fan(count))
  expect board.deal_par(1, 1, 1000) fails TooManyShortcuts { shortcuts: count }
}

test "a board without redundant switches deals its highest par at no effort" (seed: Int) {
  var game = boards.grid(3, 3).deal_par(9, seed, 0)
  expect game.lit_lamps() == [0, 2, 4, 6, 8]
  expect game.route() == shortest([0, 1, 2, 3, 4, 5, 6, 7, 8])
}

test "copies of switches, and switches that do nothing, don't make a par hard to find" {
  switches: List<List<Int>> = List.filled_by(900, at => if at % 3 == 0 { [] } else { [at % 50] })
  expect Board.new(50, switches).deal_par(50, 1, 0).lit_lamps().size == 50
}

// One position in a hundred has this par, but only one set of that many presses in 50,000.
test "a par is found that random presses would seldom hit" {
  var switches = List<List<Int>>()
  for pair in 0..16 {
    switches.append([[pair * 2], [pair * 2 + 1], [pair * 2, pair * 2 + 1]])
  }

  expect Board.new(32, switches).deal_par(16, each(1..=5)).difficulty() == :exactly(16)
}

// A game may save just a seed, so these must never change. Most of them take a climb.
test "a seed always deals the same puzzle of a par, or gives up in the same way" {
  classic = boards.grid(5, 5)
  expect dealt_lamps(classic, 6, 7) == [3, 4, 6, 7, 18, 19, 20, 22, 24]
  expect dealt_lamps(classic, 15, 1) == [0, 2, 3, 5, 10, 12, 15, 16, 17, 19, 23]
  expect dealt_lamps(classic, 15, -1, 1000) == [2, 3, 6, 12, 14, 15, 16, 17, 18, 23, 24]
  expect boards.torus(10, 10).deal_par(33, 1).lit_lamps().first_items(16)
    == [0, 1, 2, 5, 10, 11, 15, 16, 17, 18, 19, 21, 23, 25, 26, 27]

  rare = List.filled_by(5, seed => dealt_lamps(boards.grid(9, 9), 36, seed).map(lit => lit.sum()))
  expect rare == [none, 1701, none, none, 1250]
}

test "a refusal by par says why, and doesn't say that there's no such puzzle" {
  expect "{TooManyShortcuts { shortcuts: 20 }}"
    == "can't deal by par: the effort doesn't cover the redundant switches that could help, "
      + "of which this board has 20"
  expect "{NoPuzzleFound { par: 16 }}" == "didn't find a puzzle of par 16, though there may be one"
}
