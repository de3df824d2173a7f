// The package's solutions and verdicts, against those of a plain elimination.

import random
import ./helpers { Puzzle }
import ../boards
import ../lamps { Board }
import ../reference/plain
import ../reference/wirings { Style, lamps_in }
import ../support/readback { stuck_lamps }

type Count = Int where 0 <= it <= 140

fn expect_plain_answers(style: Style, lamp_count: Size, switch_count: Size, seed: Int) {
  var rng = random.new(seed)
  puzzle = Puzzle.draw(style, lamp_count, switch_count, :about_half, edit rng)
  board = puzzle.board()

  // One position can be solved, one differs from it by a lamp or so, and one is anything at all.
  nearly = puzzle.lit + wirings.numbers_below(lamp_count, 1, edit rng)
  expect board.is_solvable(puzzle.lit)
  for lit in [puzzle.lit, nearly, wirings.subset(lamp_count, 0.5, edit rng)] {
    expected = plain.solve(lamp_count, puzzle.switches, lit)
    expect board.solve(lit) == expected
    expect board.is_solvable(lit) == (expected is not none)
    if expected is none {
      stuck = stuck_lamps(board, lit) else panic("an impossible game was started")
      expect plain.shows_impossible(stuck, puzzle.switches, lit)
      expect stuck == plain.stuck_lamps(lamp_count, puzzle.switches, lit)
    }
  }
}

test "random boards get the plain answers" (
  style: Style,
  lamps: Count,
  switches: Count,
  seed: Int,
) {
  expect_plain_answers(style, lamps, switches, seed)
}

test "boards that end at a word's edge get the plain answers" {
  expect_plain_answers(each(Style.all), each(0, 1, 63, 64, 65, 128), each(0, 1, 64, 65, 129), 1)
}

test "long, thin boards that cross a strip's edge get the plain answers" {
  (lamps, switches) = each((513, 70), (1024, 70), (1025, 70), (2100, 20), (70, 1025), (20, 2100))
  expect_plain_answers(each(Style.all), lamps, switches, 2)
}

// Only the first few lamps that no switch flips have their parity sets kept.
test "a lamp that no switch flips is impossible to turn off, however many there are" {
  lamp_count = each(2..=12)
  board = Board.new(lamp_count, [[0]])
  for lamp in 0..lamp_count { expect board.is_solvable([lamp]) == (lamp == 0) }
}

test "every board of three lamps and four switches gets the plain answers" {
  for wiring in 0..4096 {
    switches = [0, 3, 6, 9].map(shift => lamps_in(wiring >> shift))
    board = Board.new(3, switches)
    for position in 0..8 {
      expect board.solve(lamps_in(position)) == plain.solve(3, switches, lamps_in(position))
    }
  }
}

// These are from Anderson and Feil, "Turning Lights Out with Linear Algebra" (1998).
test "on the classic board, just five lamps can be turned off by themselves" {
  board = boards.grid(5, 5)
  all_lamps = List.filled_by(25, lamp => Int(lamp))
  expect all_lamps.filter(lamp => board.is_solvable([lamp])) == [6, 8, 12, 16, 18]
  expect board.solve(all_lamps)?.size == 15
}
