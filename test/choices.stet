// Where several answers would be right, the built package has to give the one that the plain
// versions do. This tries that on boards of over a thousand lamps or switches.

import random { Rng }
import ../boards
import ../lamps { Board, Difficulty, NoPuzzleFound }
import ../reference/plain
import ../reference/wirings { Style }
import ../support/checks { Mismatch, check }
import ../support/readback { stuck_lamps, wiring_of }

fn check_choices(board: Board, switches: [List<Int>], edit rng: Rng) {
  sums = plain.sums_of_earlier(board.lamp_count, switches)
  check_redundant(board, sums)

  shortcuts = plain.shortcuts(sums)
  for (presses, effort) in [(3, 16), (board.max_presses() / 2, 16), (board.max_presses(), 18)] {
    seed = rng.below(1000)
    var game = board.deal(presses, seed)
    lit = game.lit_lamps()
    check(lit == plain.deal(board.lamp_count, switches, sums, presses, seed), "the deal")

    solution = board.solve(lit) else fail Mismatch { what: "the deal's verdict" }
    check(board.is_solvable(lit) and solution.size == presses, "the deal's solution")
    check(plain.after_presses(board.lamp_count, switches, lit, solution).is_empty(), "the presses")

    fewest = plain.fewest_with(switches.size, solution, shortcuts.first_items(effort))
    expected: Difficulty = if shortcuts.size <= effort {
      :exactly(fewest)
    } else {
      :at_most(fewest)
    }

    check(game.difficulty(effort) == expected, "the difficulty")

    route = game.route(effort).switches
    check(plain.after_presses(board.lamp_count, switches, lit, route).is_empty(), "the route")
    check(route.size <= fewest, "the route's length")
  }

  handmade = wirings.subset(board.lamp_count, 0.002, edit rng)
  stuck = plain.stuck_lamps(board.lamp_count, switches, handmade)
  check(stuck_lamps(board, handmade) == stuck, "the choice of stuck lamps")
  check(board.is_solvable(handmade) == (stuck is none), "the verdict")
}

// Each redundant switch has to change the hints just as the plain sum of earlier ones would.
fn check_redundant(board: Board, sums: [List<Int>?]) {
  for switch, sum in sums {
    expected = sum else continue
    var game = board.start([])
    game.press(switch)
    for hint in expected {
      check(game.hint() == hint, "a hint after a redundant press")
      game.press(hint)
    }

    check(game.is_solved() and game.lit_lamps().is_empty(), "the lamps after a redundant press")
  }
}

fn check_pars(board: Board, pars: [Size]) {
  switches = wiring_of(board)
  sums = plain.sums_of_earlier(board.lamp_count, switches)
  for seed, par in pars {
    lit = plain.deal_par(board.lamp_count, switches, sums, par, seed)
    var game = board.deal_par(par, seed) catch NoPuzzleFound(_) {
      check(lit is none, "giving up on a par")
      continue
    }

    check(game.lit_lamps() == lit, "the deal by par")
    solution = board.solve(game.lit_lamps()) else fail Mismatch { what: "the deal's verdict" }
    best = plain.solutions_with(solution, plain.shortcut_switches(sums), sums)
        .min_by(each => (each.size, each[..]))
      else panic("the plain one is among them")
    check(game.route().switches == best, "the shortest route")
  }
}

fn main() {
  // The first board has enough shortcuts for the transform, and the second has rows of two lines.
  check_pars(boards.grid(9, 9), [20, 33, 35, 36, 36])
  check_pars(boards.grid(24, 24), [100, 280, 300])

  var rng = random.new(2)
  for style in Style.all {
    for (lamp_count, switch_count) in [(1100, 1100), (1100, 1120), (1600, 600), (600, 1600)] {
      Console.print("{style}, with {lamp_count} lamps and {switch_count} switches")
      switches = wirings.wiring(style, lamp_count, switch_count, edit rng)
      check_choices(Board.new(lamp_count, switches), switches, edit rng)
    }
  }

  // A regular pattern leaves lines blank, or has many equations pick the same sums.
  for board in [
    boards.grid(39, 39),
    boards.torus(30, 40),
    boards.ring(1500),
    boards.crosses(35, 35),
  ] {
    Console.print("a regular board, with {board.lamp_count} lamps")
    check_choices(board, wiring_of(board), edit rng)
  }
}
