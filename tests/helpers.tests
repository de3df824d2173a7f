// What the tests in this folder share.

import random { Rng }
import ../lamps { Board, Game, Route }
import ../reference/plain
import ../reference/wirings { Style }

// A plain search can still try every set of this many shortcuts.
pub type LowEffort = Int where 0 <= it <= 12

pub fn shortest(take switches: List<Int>) -> Route { Route { switches, is_shortest: true } }

// Which switches are pressed to make a puzzle. A count of them may have repeats.
pub type Scramble = about_half | any_share | count(Size)

// A random board as plain lists, with the presses that scrambled it and the lamps that are lit.
pub data Puzzle { lamp_count: Size, switches: List<List<Int>>, presses: List<Int>, lit: List<Int> }

pub fn Puzzle.draw(
  style: Style,
  lamp_count: Size,
  switch_count: Size,
  scramble: Scramble,
  edit rng: Rng,
) -> Puzzle {
  switches = wirings.wiring(style, lamp_count, switch_count, edit rng)
  presses = match scramble {
    :about_half => wirings.subset(switch_count, 0.5, edit rng)
    :any_share => wirings.subset(switch_count, rng.float(), edit rng)
    :count(count) => wirings.numbers_below(switch_count, count, edit rng)
  }

  lit = plain.after_presses(lamp_count, switches, [], presses)
  Puzzle { lamp_count, switches, presses, lit }
}

pub fn Puzzle.board(self) -> Board { Board.new(@lamp_count, @switches) }

pub fn Puzzle.start(self) -> Game { @board().start(@lit) }

// Starts a game whose way home is the presses that made the puzzle.
pub fn Puzzle.start_with_presses(self) -> Game { @board().start_with(@lit, @presses) }

// Changes `lit` as the plain version does, to keep up with a game.
pub fn Puzzle.press(edit self, switch: Int) {
  @lit = plain.after_presses(@lamp_count, @switches, @lit, [switch])
}

pub fn Puzzle.plain_solution(self) -> List<Int> {
  plain.solve(@lamp_count, @switches, @lit) else panic("the position has become impossible")
}

pub fn Puzzle.is_solved_by(self, presses: [Int]) -> Bool {
  plain.after_presses(@lamp_count, @switches, @lit, presses).is_empty()
}
