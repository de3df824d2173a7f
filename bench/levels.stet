// A game that loads and plays five large levels, over and over. Its argument is how many times.
//
// It prints a digest of every answer, which is the same for any version of the package, and logs
// the average time of each part.

import io
import random { Rng }
import ../boards
import ../lamps { Board }
import ../reference/wirings
import ../support/readback { wiring_of }

const puzzle_count = 20
const wander_count = 500
const position_count = 200

data Level { name: Text, lamp_count: Size, switches: List<List<Int>>, positions: List<List<Int>> }

data Times {
  loading: Duration = 0s,
  dealing: Duration = 0s,
  gauging: Duration = 0s,
  playing: Duration = 0s,
  checking: Duration = 0s,
}

fn level(name: Str, lamp_count: Size, take switches: List<List<Int>>, edit rng: Rng) -> Level {
  positions = List.filled_by(position_count, _ => wirings.subset(lamp_count, 0.5, edit rng))
  Level { name, lamp_count, switches, positions }
}

fn levels(edit rng: Rng) -> List<Level> {
  dense = List.filled_by(5000, _ => wirings.subset(5000, 0.5, edit rng))
  lopsided = List.filled_by(6000, _ => {
    wirings.subset(3000, if rng.chance(0.05) { 0.9 } else { 0.001 }, edit rng)
  })

  [
    level("grid", 71 * 71, wiring_of(boards.grid(71, 71)), edit rng),
    level("crosses", 71 * 71, wiring_of(boards.crosses(71, 71)), edit rng),
    level("tangle", 5000, wiring_of(boards.tangle(5000, 5000, 5, 1)), edit rng),
    level("dense", 5000, dense, edit rng),
    level("lopsided", 3000, lopsided, edit rng),
  ]
}

fn mix(edit digest: Int, answer: Int) { digest = digest *% 31 +% answer }

// Adds the time since `mark` to a total, and moves the mark up to now.
fn lap(edit total: Duration, edit mark: MonotonicTime) {
  now = Clock.monotonic()
  total += now - mark
  mark = now
}

fn play(level: Level, edit rng: Rng, edit digest: Int, edit times: Times) {
  var mark = Clock.monotonic()
  board = Board.new(level.lamp_count, level.switches)
  lap(edit times.loading, edit mark)

  for _ in 0..puzzle_count {
    var game = board.deal(rng.between(50, 2000), rng.below(1_000_000))
    lap(edit times.dealing, edit mark)

    match game.difficulty() {
      :exactly(presses) => mix(edit digest, presses)
      :at_most(presses) => mix(edit digest, -presses)
    }

    lap(edit times.gauging, edit mark)

    for _ in 0..wander_count {
      game.press(rng.below(board.switch_count()))
      mix(edit digest, game.hint() else -1)
    }

    while not game.is_solved() {
      hint = game.hint() else panic("the hints ran out")
      game.press(hint)
      mix(edit digest, hint)
    }

    lap(edit times.playing, edit mark)
  }

  for lit in level.positions { mix(edit digest, Int(board.is_solvable(lit))) }
  lap(edit times.checking, edit mark)
}

fn log_row(name: Str, cells: [Text]) {
  io.print_error("{name.pad_end(10)}{cells.map(cell => cell.pad_start(10)).join("")}")
}

fn main() {
  rounds = match Env.args() {
    [word] if word.to_int() is some(number) and number > 0 => number
    else => 10
  }

  var rng = random.new(1), digest = 0
  all_levels = levels(edit rng)
  var times = List.filled(all_levels.size, Times {})
  start = Clock.monotonic()
  for _ in 0..rounds {
    for at, level in all_levels { play(level, edit rng, edit digest, edit times[at]) }
  }

  elapsed = Clock.monotonic() - start
  Console.print("digest {digest}")
  log_row("us", ["load", "deal", "gauge", "play", "check"])
  for at, level in all_levels {
    Times { loading, dealing, gauging, playing, checking } = times[at]
    parts = [loading, dealing, gauging, playing, checking]
    log_row(level.name, parts.map(total => "{(total / rounds).micros()}"))
  }

  io.print_error("a round takes {elapsed / rounds}")
}
