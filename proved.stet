// Rules that take more than one call to state. Nothing runs this: it's here to be proved, and it
// uses only what a game can.

import ./lamps { Effort, Game }

// Following the hints ends with every lamp off, after just as many presses as `hints_left` said.
// That's for any game at all, so it doesn't matter how it began or where the player has wandered.
pub fn follow_hints(edit game: Game) -> Int {
  claim terminates
  claim never panics
  claim succeeds and result == (old game).hints_left()
  claim game.lit_lamps().is_empty() and game.is_solved()

  var presses = 0
  while game.hint() is some(switch) {
    invariant presses + game.hints_left() == (old game).hints_left()
    decreases game.hints_left()

    game.press(switch)
    presses += 1
  }

  presses
}

// Pressing any switch of the current route, again and again, turns the lamps off within the length
// that was first shown, which this returns. Each of `turns` says which switch the player picks, and
// at what effort they ask again.
pub fn follow_routes(edit game: Game, first_effort: Effort, turns: [(Size, Effort)]) -> Size {
  claim terminates
  claim succeeds and if turns.size >= result { game.lit_lamps().is_empty() and game.is_solved() }

  var route = game.route(first_effort).switches
  first_length = route.size
  for done, (pick, effort) in turns {
    invariant game.remembers(route) and route.size <= first_length - done

    if route.is_empty() { break }

    game.press(route[pick % route.size])

    // The game still remembers the rest of the route, so the next one is shorter.
    prove game.remembers(route.without(pick % route.size))
    route = game.route(effort).switches
  }

  first_length
}

// If the wand sets a lamp, it can set it straight back, and then the game has the lamps and hints
// that it had. It remembers the same way home, so its next route is the same too.
pub fn set_lamp_and_undo(edit game: Game, lamp: Int, lit: Bool) {
  require 0 <= lamp < game.board.lamp_count
  claim terminates
  claim never panics
  claim succeeds and game.is_like(old game)

  was_lit = game.is_lit(lamp)
  game.set_lamp(lamp, lit) catch _ { return }
  game.set_lamp(lamp, was_lit)
  proof game.is_told_by_lamps(old game)
}

pub type Move = set_lamp(lamp: Int, lit: Bool) | route(Effort)

// If uses of the wand, with any routes between them, end with the lamps as they were, then the next
// route is no longer than the way that the game remembered at first. This returns its length.
pub fn route_after_wand(edit game: Game, moves: [Move], effort: Effort) -> Size {
  claim terminates
  claim every first: [Int] {
    if (old game).remembers(first) and game.position() == (old game).position() {
      result <= first.size
    }
  }

  for move in moves {
    invariant every first: [Int] {
      if (old game).remembers(first) {
        any way: [Int] {
          way.size <= first.size and game.knows((old game).position(), way)
        }
      }
    }

    match move {
      :set_lamp(lamp, lit) => game.set_lamp(lamp, lit) catch _ {}
      :route(any_effort) => { _ = game.route(any_effort) }
    }
  }

  game.route(effort).switches.size
}
