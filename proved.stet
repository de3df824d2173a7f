// Rules that take more than one call to state. Nothing runs this: it's here to be proved, and it
// uses only what a game can.

import ./lamps { Game }

// Following the hints ends with every lamp off, after just as many presses as `hints_left` said.
// That's for any game at all, so it doesn't matter how it began or where the player has wandered.
pub fn follow_hints(edit game: Game) -> Int {
  claim terminates
  claim never panics
  claim succeeds and result == (old game).hints_left()
  claim game.lit_lamps().is_empty() and game.is_solved()

  var presses = 0
  while game.hint() is some(switch) {
    invariant presses + game.hints_left() == (old game).hints_left()
    decreases game.hints_left()

    game.press(switch)
    presses += 1
  }

  presses
}
