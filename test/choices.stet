// Where several answers would be right, the built package has to give the one that the plain
// versions do. This tries that on boards of over a thousand lamps or switches.

import random { Rng }
import ../lamps { Board, Difficulty, Impossible }
import ../reference/plain
import ../reference/wirings { Style }

data Mismatch { what: Text }

fn check(holds: Bool, what: Str) {
  if not holds { fail Mismatch { what } }
}

fn check_choices(board: Board, switches: [List<Int>], edit rng: Rng) {
  sums = plain.sums_of_earlier(board.lamp_count, switches)
  shortcuts = plain.shortcuts(sums)
  for (presses, effort) in [(3, 16), (board.max_presses() / 2, 16), (board.max_presses(), 18)] {
    seed = rng.below(1000)
    game = board.deal(presses, seed)
    lit = game.lit_lamps()
    check(lit == plain.deal(board.lamp_count, switches, sums, presses, seed), "the deal")

    solution = board.solve(lit) else fail Mismatch { what: "the deal's verdict" }
    fewest = plain.fewest_with(switches.size, solution, shortcuts.first_items(effort))
    expected: Difficulty = if shortcuts.size <= effort {
      :exactly(fewest)
    } else {
      :at_most(fewest)
    }

    check(game.difficulty(effort) == expected, "the difficulty")
  }

  handmade = wirings.subset(board.lamp_count, 0.002, edit rng)
  stuck = plain.stuck_lamps(board.lamp_count, switches, handmade)
  check(stuck_lamps(board, handmade) == stuck, "the choice of stuck lamps")
}

fn stuck_lamps(board: Board, lit: [Int]) -> List<Int>? {
  _ = board.start(lit) catch Impossible(reason) { return reason.stuck_lamps }
  none
}

fn main() {
  var rng = random.new(2)
  for style in Style.all {
    for (lamp_count, switch_count) in [(1100, 1100), (1100, 1120), (1600, 600), (600, 1600)] {
      Console.print("{style}, with {lamp_count} lamps and {switch_count} switches")
      switches = wirings.wiring(style, lamp_count, switch_count, edit rng)
      check_choices(Board.new(lamp_count, switches), switches, edit rng)
    }
  }
}
