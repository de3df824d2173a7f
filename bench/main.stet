// Times each call on boards of thousands of lamps and switches.

import random
import ../boards
import ../lamps { Board, Impossible, NoPuzzleFound }
import ../reference/wirings { Style }
import ../support/readback { wiring_of }
import ../support/timing { best_time }

fn print_row(name: Str, cells: [Text]) {
  Console.print(name.pad_end(32) + cells.map(cell => cell.pad_start(12)).join(""))
}

fn time_board(name: Str, lamp_count: Size, switches: [List<Int>]) {
  board = Board.new(lamp_count, switches)
  length = board.max_presses() / 2
  var game = board.deal(length, 1)
  lit = game.lit_lamps()
  moves = List.filled_by(1000, move => move * switches.size / 1000)  // Each is a press and a hint.

  times = [
    best_time(() => Board.new(lamp_count, switches).max_presses()),
    best_time(() => board.deal(length, 2).hints_left()),
    best_time(() => (board.solve(lit) else panic("a dealt puzzle can't be solved")).size),
    best_time(() => match game.difficulty() {
      :exactly(presses) | :at_most(presses) => presses
    }),
    best_time(() => game.route().switches.size),
    best_time(() => {
      var total = 0
      for switch in moves {
        game.press(switch)
        if game.hint() is some(hint) { total += hint }
      }

      total
    }),
    best_time(() => {
      lamp = lamp_count - 1
      game.set_lamp(lamp, not game.is_lit(lamp)) catch Impossible(_) {}
      game.hints_left()
    }),
  ]

  print_row("{name} {lamp_count} x {switches.size}", times.map(time => "{time}"))
}

// Each lamp has a switch of its own, and each sixteenth of the lamps has another. Of the boards
// that were tried, this is the slowest to give up on a par.
fn grouped(size: Size) -> List<List<Int>> {
  width = size / 16
  var switches: List<List<Int>> = List.filled_by(size, lamp => [Int(lamp)])
  for group in 0..16 {
    switches.push(List.filled_by(width, at => group * width + at))
  }

  switches
}

fn time_pars(name: Str, lamp_count: Size, switches: [List<Int>]) {
  board = Board.new(lamp_count, switches)
  times = [10, 47, 50, 90, 100].map(percent => best_time(() => {
    par = board.max_presses() * percent / 100
    game = board.deal_par(par, 1) catch NoPuzzleFound(_) { return 0 }
    game.hints_left()
  }))

  print_row("{name} {lamp_count} x {switches.size}", times.map(time => "{time}"))
}

fn main() {
  print_row("lamps x switches", [
    "Board.new", "deal", "solve", "difficulty", "route", "1000 moves", "set_lamp",
  ])
  for side in [5, 71] {
    grid = boards.grid(side, side)
    time_board("grid", grid.lamp_count, wiring_of(grid))
  }

  var rng = random.new(1)
  for style in Style.all {
    time_board(style.name, 5000, wirings.wiring(style, 5000, 5000, edit rng))
  }

  for (lamp_count, switch_count) in [(10_000, 100), (100, 10_000), (10_000, 10_000), (16, 5000)] {
    time_board("dense", lamp_count, wirings.wiring(:dense, lamp_count, switch_count, edit rng))
  }

  // These have as many shortcuts as the default effort covers. Their highest pars are out of reach.
  print_row("deal_par, for a par of", ["10%", "47%", "50%", "90%", "100%"])
  for size in [5000, 10_000] {
    time_pars("dense", size, wirings.wiring(:dense, size, size + 16, edit rng))
    time_pars("grouped", size, grouped(size))
  }

  time_pars("dense", 16, wirings.wiring(:dense, 16, 5000, edit rng))
}
