// Checks that nothing a player waits for has become slow, on the largest boards that we promise.
//
// Each limit is at least fifty times what the job takes, so a busy machine passes, but work that
// has become bit-by-bit, or is redone for each hint, doesn't. bench/ has the real times.

import random
import ../lamps { Board, Impossible, NoPuzzleFound }
import ../reference/wirings { Style }
import ../support/timing { best_time }

data TooSlow { what: Text, time: Duration }

fn check_time<E>(what: Str, limit: Duration, work: fn() -> Int fails E) fails E | TooSlow {
  time = best_time(work, good_enough: limit)
  if time > limit { fail TooSlow { what, time } }
}

// This board has as many shortcuts as the default effort covers, and each has thousands of parts.
fn check_hardest_search(edit rng: random.Rng) {
  board = Board.new(5000, wirings.wiring(:dense, 5000, 5016, edit rng))
  var dealt = board.deal(2500, 1)
  check_time("a shortest route", 500ms, () => dealt.route().switches.size)
  check_time("dealing by par", 500ms, () => board.deal_par(2000, 1).hints_left())
  for par in [2450, board.max_presses()] {
    check_time("giving up on a par", 10s, () => {
      _ = board.deal_par(par, 1) catch NoPuzzleFound(_) { return 0 }
      panic("a par that's out of reach was dealt")
    })
  }
}

// This board has as many positions as a tiny one can, and thousands of shortcuts.
fn check_tiny_board(edit rng: random.Rng) {
  switches = wirings.wiring(:dense, 16, 5000, edit rng)
  check_time("making a tiny board", 2s, () => Board.new(16, switches).max_presses())

  board = Board.new(16, switches)
  var dealt = board.deal(16, 1)
  check_time("a tiny board's route", 100ms, () => dealt.route().switches.size)
  check_time("giving up on a tiny board's par", 2s, () => {
    _ = board.deal_par(16, 1) catch NoPuzzleFound(_) { return 0 }
    panic("a par that's out of reach was dealt")
  })
}

fn main() {
  var rng = random.new(1)
  for style in Style.all {
    Console.print("{style}")
    switches = wirings.wiring(style, 5000, 5000, edit rng)
    check_time("making a board", 1s, () => Board.new(5000, switches).max_presses())

    board = Board.new(5000, switches)
    var dealt = board.deal(board.max_presses() / 2, 1)
    lit = dealt.lit_lamps()
    check_time("dealing", 20ms, () => board.deal(board.max_presses(), 2).hints_left())
    check_time("solving", 20ms, () => board.start(lit).hints_left() + Int(board.is_solvable(lit)))
    check_time("gauging", 20ms, () => match dealt.difficulty() {
      :exactly(presses) | :at_most(presses) => presses
    })

    check_time("a route", 200ms, () => dealt.route().switches.size)
    check_time("the wand", 20ms, () => {
      var game = copy dealt
      game.set_lamp(4999, not game.is_lit(4999)) catch Impossible(_) {}
      game.hints_left()
    })

    check_time("a press and a hint for each switch", 20ms, () => {
      var game = copy dealt, total = 0
      for switch in 0..switches.size {
        game.press(switch)
        total += game.hint() else 0
      }

      total
    })
  }

  check_hardest_search(edit rng)
  check_tiny_board(edit rng)
}
