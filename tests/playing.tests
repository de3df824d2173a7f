// Games on random boards, which a plain list of lamps keeps up with.

import parallel
import random
import ./helpers { Puzzle }
import ../boards
import ../lamps { Board, Game }
import ../reference/wirings { Style }

type Count = Int where 1 <= it <= 100

// A number picks a switch, whatever the size of the board.
type Move = press(u8) | take_hint
type Moves = List<Move> where it.size <= 20

fn lamps_that_are_lit(game: Game) -> List<Int> {
  List.filled_by(game.board.lamp_count, lamp => Int(lamp)).filter(lamp => game.is_lit(lamp))
}

test "hints are the plain ones wherever the player wanders, and they end with the lamps off" (
  style: Style,
  lamp_count: Count,
  switch_count: Count,
  moves: Moves,
  seed: Int,
) {
  var rng = random.new(seed)
  var puzzle = Puzzle.draw(style, lamp_count, switch_count, :about_half, edit rng)
  var game = puzzle.start()

  for move in moves {
    switch = match move {
      :press(pick) => Int(pick) % switch_count
      :take_hint => game.hint() else continue
    }

    game.press(switch)
    puzzle.press(switch)
    expect game.lit_lamps() == puzzle.lit and game.is_solved() == puzzle.lit.is_empty()
    expect lamps_that_are_lit(game) == puzzle.lit
    solution = puzzle.plain_solution()
    expect game.hint() == solution.first() and game.hints_left() == solution.size
  }

  for _ in 0..game.hints_left() {
    expect not game.is_solved()
    switch = game.hint() else panic("the hints ran out")
    game.press(switch)
    puzzle.press(switch)
  }

  expect puzzle.lit.is_empty() and game.lit_lamps().is_empty()
  expect game.is_solved() and game.hint() is none
}

test "a game shows every lamp and counts every hint, beyond the first line of 512" {
  // Each lamp has a switch of its own, so the hints are just the lamps that are lit.
  var rng = random.new(1)
  lit = wirings.subset(1100, 0.5, edit rng)
  var game = Board.new(1100, List.filled_by(1100, lamp => [Int(lamp)])).start(lit)
  expect lamps_that_are_lit(game) == lit
  for done, lamp in lit {
    expect game.hints_left() == lit.size - done and game.hint() == lamp and not game.is_solved()
    game.press(lamp)
    expect not game.is_lit(lamp)
  }

  expect game.hints_left() == 0 and game.is_solved()
}

// Returns the hints that a player follows after one wrong press.
fn hints_after(board: Board, seed: Int) -> List<Int> {
  var game = board.deal(30, seed), hints = List<Int>()
  game.press(seed)
  while game.hint() is some(switch) {
    hints.push(switch)
    game.press(switch)
  }

  hints
}

test "games that are played on one board at the same time don't affect each other" {
  board = boards.grid(9, 9)
  seeds = List.filled_by(16, seed => Int(seed))
  expect parallel.map(seeds, seed => hints_after(board, seed))
    == seeds.map(seed => hints_after(boards.grid(9, 9), seed))
}
