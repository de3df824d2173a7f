// The classic 5 by 5 puzzle, played in a terminal. An argument, if there is one, is the seed.

import io
import ../boards
import ../lamps { Game }

const side = 5
const columns = "abcde"

fn main() -> u8 {
  seed = match Env.args() {
    [] => Random.below(1_000_000)
    [word] if word.to_int() is some(number) => number
    else => return io.report(2, "the only argument is a seed, which is a whole number")
  }

  var game = boards.grid(side, side).deal(presses: 6, seed: seed)
  Console.print("Puzzle {seed} takes {fewest_presses(game)} presses. Turn every # into a dot.")
  Console.print("Type a switch such as b3, or ? for a hint.")
  draw(game)

  var presses = 0
  while game.route().switches.first() is some(hint) {
    line = io.read_stdin_line(1000) else return 0
    word = line.trim().lower_ascii()
    if word == "?".bytes {
      Console.print("Try {name_of(hint)}.")
    } else if switch_named(word) is some(switch) {
      game.press(switch)
      presses += 1
      draw(game)
    } else {
      Console.print("The switches are a1 to e5.")
    }
  }

  Console.print("Lights out, in {presses} presses!")
  0
}

fn fewest_presses(game: Game) -> Text {
  match game.difficulty() {
    :exactly(presses) => "{presses}"
    :at_most(presses) => "at most {presses}"
  }
}

fn draw(game: Game) {
  Console.print("\n  a b c d e")
  for y in 0..side {
    cells = List.filled_by(side, x => if game.is_lit(y * side + x) { "#" } else { "." })
    Console.print("{y + 1} {cells.join(" ")}")
  }
}

fn name_of(switch: Int) -> Text { "{Char(columns[switch % side])}{switch / side + 1}" }

fn switch_named(name: [u8]) -> Int? {
  List.filled_by(side * side, switch => name_of(switch)).find_where(each => each.bytes == name)
}
