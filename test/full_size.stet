// Compares the built package, vector instructions and all, with the plain elimination on boards of
// thousands of lamps and switches.

import random { Rng }
import ../lamps { Board, Impossible }
import ../reference/plain
import ../reference/wirings { Style }
import ../support/checks { Mismatch, check }

fn check_game(board: Board, switches: [List<Int>], edit rng: Rng) {
  var game = board.deal(board.max_presses() / 2, rng.below(1000))
  dealt = game.lit_lamps()
  wandering = wirings.numbers_below(switches.size, 500, edit rng)
  for switch in wandering { game.press(switch) }

  lit = plain.after_presses(board.lamp_count, switches, dealt, wandering)
  check(game.lit_lamps() == lit, "the lamps after wandering")
  expected = plain.solve(board.lamp_count, switches, lit) else fail Mismatch { what: "the deal" }
  check(board.solve(lit) == expected, "the solution")
  all_lamps = List.filled_by(board.lamp_count, lamp => Int(lamp))
  check(all_lamps.filter(lamp => game.is_lit(lamp)) == lit, "each lamp by itself")
  for done, switch in expected {
    check(game.hints_left() == expected.size - done and not game.is_solved(), "the hints left")
    check(game.hint() == switch, "a hint")
    game.press(switch)
  }

  check(game.is_solved() and game.hint() is none, "the end of the hints")
  check(game.lit_lamps().is_empty(), "the lamps after the hints")
}

// Either verdict comes with its evidence, so this needs no second plain elimination.
fn check_verdict(board: Board, switches: [List<Int>], lit: [Int]) {
  _ = board.start(lit) catch Impossible(reason) {
    check(plain.shows_impossible(reason.stuck_lamps, switches, lit), "the stuck lamps")
    check(not board.is_solvable(lit), "the verdict")
    return
  }

  presses = board.solve(lit) else fail Mismatch { what: "the verdict" }
  check(plain.after_presses(board.lamp_count, switches, lit, presses).is_empty(), "the presses")
}

// As with a verdict, the stuck lamps or the end of the hints show that the wand was right.
fn check_wand(board: Board, switches: [List<Int>]) {
  dealt = board.deal(board.max_presses() / 2, 1)
  lit = dealt.lit_lamps()
  for lamp in List.filled_by(5, at => at * (board.lamp_count - 1) / 4) {
    var game = copy dealt
    wanted = plain.with_lamp(board.lamp_count, lit, lamp, not lit.has(lamp))
    game.set_lamp(lamp, not lit.has(lamp)) catch Impossible(reason) {
      check(plain.shows_impossible(reason.stuck_lamps, switches, wanted), "the wand's refusal")
      check(game.lit_lamps() == lit, "the lamps after the wand's refusal")
      continue
    }

    check(game.lit_lamps() == wanted, "the lamps after the wand")
    for _ in 0..game.hints_left() {
      game.press(game.hint() else fail Mismatch { what: "the hints left after the wand" })
    }

    check(game.lit_lamps().is_empty(), "the lamps after the wand and the hints")
  }
}

fn check_board(style: Style, lamp_count: Size, switch_count: Size, edit rng: Rng) {
  Console.print("{style}, with {lamp_count} lamps and {switch_count} switches")
  switches = wirings.wiring(style, lamp_count, switch_count, edit rng)
  board = Board.new(lamp_count, switches)
  check_game(board, switches, edit rng)
  check_verdict(board, switches, wirings.subset(lamp_count, 0.5, edit rng))
  check_wand(board, switches)
}

fn main() {
  var rng = random.new(1)
  for style in Style.all {
    for (lamp_count, switch_count) in [(2200, 2200), (6000, 300), (300, 6000)] {
      check_board(style, lamp_count, switch_count, edit rng)
    }
  }

  // At this size, the plain elimination takes many seconds for each board.
  check_board(:echoed_switches, 5000, 6000, edit rng)
}
