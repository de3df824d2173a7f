import random
import ../boards
import ../lamps { Board, NoSuchPuzzle }
import ../reference/plain
import ../reference/wirings { Style }

type Count = Int where 0 <= it <= 100

test "a dealt puzzle is unsolved, and has a solution of the length that was asked for" (
  style: Style,
  lamp_count: Count,
  switch_count: Count,
  seed: Int,
) {
  var rng = random.new(seed)
  switches = wirings.wiring(style, lamp_count, switch_count, edit rng)
  board = Board.new(lamp_count, switches)
  most = board.max_presses()
  expect (most == 0) == switches.all(lamps => lamps.is_empty())
  if most == 0 { return }

  sums = plain.sums_of_earlier(lamp_count, switches)
  for presses in [1, rng.between(1, most), most] {
    var game = board.deal(presses, seed)
    expect game.lit_lamps() == plain.deal(lamp_count, switches, sums, presses, seed)
    solution = plain.solve(lamp_count, switches, game.lit_lamps()) else panic("it's impossible")
    expect solution.size == presses and game.hints_left() == presses
    for switch in solution {
      expect not game.is_solved() and game.hint() == switch
      game.press(switch)
    }

    expect game.is_solved() and game.lit_lamps().is_empty()
  }
}

test "a puzzle's length has to be one that the board has" {
  presses = each(Int.min_value(), -1, 0, 24, Int.max_value())
  expect boards.grid(5, 5).deal(presses, 1) fails NoSuchPuzzle { presses, max_presses: 23 }
}

test "a board whose switches do nothing has no puzzles" {
  expect Board.new(2, [[], []]).deal(1, 1) fails NoSuchPuzzle { presses: 1, max_presses: 0 }
}

test "a seed repeats its puzzle, and other seeds deal all the rest" {
  board = boards.grid(3, 3)
  expect board.deal(4, 7).lit_lamps() == board.deal(4, 7).lit_lamps()

  // There are 36 ways to choose two of the nine switches.
  expect Set.of(List.filled_by(400, seed => board.deal(2, seed).lit_lamps())).size == 36
}

// A game may save just a seed, so these must never change, even if the random generator does.
test "a seed always deals the same position" {
  classic = boards.grid(5, 5)
  expect classic.deal(6, 7).lit_lamps() == [3, 4, 6, 7, 11, 12, 14, 16, 18, 19, 20, 21, 22, 23, 24]
  expect classic.deal(6, -1).lit_lamps() == [2, 5, 6, 7, 9, 11, 13, 14, 16, 17, 22, 23]
  expect classic.deal(6, Int.max_value()).lit_lamps() == [1, 5, 7, 8, 9, 10, 11, 12, 18, 19, 23]
  expect boards.grid(40, 40).deal(3, 7).lit_lamps()
    == [406, 445, 446, 447, 486, 1080, 1120, 1121, 1160, 1303, 1342, 1343, 1344, 1383]
}

// These are sequence A159257 in the OEIS.
test "square grids have their known numbers of redundant switches" {
  redundant = List.filled_by(19, at => {
    board = boards.grid(at + 1, at + 1)
    board.switch_count() - board.max_presses()
  })

  expect redundant == [0, 0, 0, 4, 2, 0, 0, 0, 8, 0, 6, 0, 0, 4, 0, 8, 2, 0, 16]
}

test "a refusal says what could be dealt" {
  expect "{NoSuchPuzzle { presses: 30, max_presses: 23 }}"
    == "can't deal a puzzle of 30 presses: this board's take from 1 to 23"
  expect "{NoSuchPuzzle { presses: 1, max_presses: 0 }}"
    == "can't deal a puzzle, since no switch flips a lamp"
}
