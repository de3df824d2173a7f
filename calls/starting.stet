// Beginning a game, from a seed or from a position.

part of lamps

// Deals a puzzle that takes exactly `presses` hints to solve, from 1 to `max_presses()`. All such
// puzzles are equally likely, and the same seed deals the same one again.
pub fn Board.deal(self, presses: Int, seed: Int) -> Game fails NoSuchPuzzle {
  claim never panics
  claim terminates
  claim if succeeds { identical(result.board, self) and result.remembers_hints() }
  claim succeeds == (1 <= presses <= @max_presses())
  claim if fails refusal {
    refusal.presses == presses and refusal.max_presses == @max_presses()
  }

  claim if succeeds {
    not result.are_lamps_off() and result.hints_left() == presses
  }

  claim if succeeds {
    any switches: [Int] { switches.size == presses and result.is_solved_by(switches) }
  }

  // No set of essential switches cancels out, so these can't leave the lamps off.
  essential = @solver.essential
  if not (1 <= presses <= essential.size) {
    fail NoSuchPuzzle { presses, max_presses: essential.size }
  }

  (ranks, chosen) = shuffle.pick(presses, essential.size, seed)
  scramble = ranks[..presses].map(rank => essential[rank])  // The slice makes this loop tighter.
  prove bits.holds(chosen, ranks[0])
  proof @solver.listed_ranks_flip(chosen, ranks, scramble)
  proof bits.count_shows_repeats(chosen, ranks)
  game = @game(@flipped_by(scramble), Hints.of(chosen))
  proof @solver.is_empty_when_off(game.hints.presses, game.lit)
  prove game.is_solved_by(scramble)  // The presses that lit the lamps turn them off again.
  game
}

// Deals a puzzle whose shortest solution has exactly `par` presses, and whose game remembers such a
// solution. Any such puzzle can come up, and the same seed gives the same puzzle or refusal again.
pub fn Board.deal_par(self, par: Int, seed: Int, effort: Effort = default_effort) -> Game
    fails NoSuchPuzzle | TooManyShortcuts | NoPuzzleFound {
  claim terminates
  claim (fails NoSuchPuzzle { .. }) == not (1 <= par <= @max_presses())
  claim if fails NoSuchPuzzle { presses, max_presses } {
    presses == par and max_presses == @max_presses()
  }

  claim if succeeds { identical(result.board, self) and not result.are_lamps_off() }
  claim if succeeds { result.needs_at_least(par) }
  claim if succeeds {
    any way: [Int] { way.size == par and result.remembers(way) }
  }

  max_presses = @max_presses()
  if not (1 <= par <= max_presses) { fail NoSuchPuzzle { presses: par, max_presses } }

  search = Search.new(@solver, effort)
  if not search.is_exact() {
    fail TooManyShortcuts { shortcuts: @solver.shortcut_count() }
  }

  presses = pars.find(search, par, seed) else fail NoPuzzleFound { par }
  lit = @flipped_by(presses.map(switch => Size(switch)))
  hints = @solver.solve(lit) else panic("presses made an impossible position")
  var game = @game(lit, hints)

  // The search trusts the rating, which isn't proved, so the route has the last word.
  route = game.best_route(effort)
  if not (route.is_shortest and route.switches.size == par) { panic("a puzzle has the wrong par") }

  game.way_home.replace(route.switches, @switch_count())
  prove game.is_solved_by([]) == game.are_lamps_off()
  game
}

// Starts a game from a position that was made by hand, or saved from `Game.lit_lamps`.
pub fn Board.start(self, lit: [Int]) -> Game fails UnknownLamp | Impossible {
  claim never panics
  claim terminates
  claim succeeds == (@has_lamps(lit) and @can_turn_off(lit))
  claim (fails UnknownLamp { .. }) == not @has_lamps(lit)
  claim if fails UnknownLamp { lamp } { @is_unknown_in(lamp, lit) }
  claim if fails Impossible { stuck_lamps } { @are_stuck(stuck_lamps, lit) }
  claim if succeeds { identical(result.board, self) and result.remembers_hints() }
  claim if succeeds {
    every lamp: Int { bits.holds(result.lit, lamp) == lit.has(lamp) }
  }

  position = @position(lit)
  hints = @solver.solve(position) else {
    stuck_lamps = @solver.stuck_lamps(position)
    proof count_same(stuck_lamps, lamp => bits.holds(position, lamp), lamp => lit.has(lamp))
    fail Impossible { stuck_lamps }
  }

  @game(position, hints)
}

// Starts a game that remembers `presses` as its way home, so that a saved game or a handmade level
// keeps its short route. They may be in any order, and two presses of a switch cancel.
pub fn Board.start_with(self, lit: [Int], presses: [Int]) -> Game
    fails UnknownLamp | UnknownSwitch | Impossible | NotASolution {
  spec has_switches = every switch in presses { 0 <= switch < @switch_count() }

  claim never panics
  claim terminates
  claim succeeds == (@has_lamps(lit) and @turns_off(presses, lit))
  claim (fails UnknownLamp { .. }) == not @has_lamps(lit)
  claim (fails UnknownSwitch { .. }) == (@has_lamps(lit) and not has_switches)
  claim (fails Impossible { .. }) == (@has_lamps(lit) and has_switches and not @can_turn_off(lit))
  claim if fails UnknownLamp { lamp } { @is_unknown_in(lamp, lit) }
  claim if fails UnknownSwitch { switch } {
    presses.has(switch) and not (0 <= switch < @switch_count())
  }

  claim if fails Impossible { stuck_lamps } { @are_stuck(stuck_lamps, lit) }
  claim if succeeds { identical(result.board, self) and result.remembers(presses) }
  claim if succeeds {
    every lamp: Int { bits.holds(result.lit, lamp) == lit.has(lamp) }
  }

  position = @position(lit)
  switches = presses.map(switch => {
    if not (0 <= switch < @switch_count()) { fail UnknownSwitch { switch } }
    Size(switch)
  })

  var game = @start(lit)
  flipped = @flipped_by(switches)
  proof if @turns_off(presses, lit) { bits.same_bits_are_equal(flipped, position) }
  if flipped != position { fail NotASolution {} }

  game.way_home.replace(presses, @switch_count())
  game
}

// Makes a game that remembers its hints as the way home.
inline fn Board.game(self, take lit: List<u64>, take hints: Hints) -> Game {
  proved require @solver.solves(hints.presses, lit) and lit.size == bits.words_for(@lamp_count)

  Game { board: self, lit, hints, way_home: WayHome.by_hints(@switch_count()) }
}

fn Board.flipped_by(self, switches: [Size]) -> List<u64> {
  claim result.size == bits.words_for(@lamp_count)
  claim every switch in switches { switch < @switch_count() }
  claim every lamp: Int {
    bits.holds(result, lamp) == (@times_flipped(lamp, switches) % 2 == 1)
  }

  var flipped = bits.zeros(@lamp_count)
  for at, switch in switches {
    if switches.get(at + 6) is some(later) { @wiring.switches[later].prefetch() }
    @wiring.switches[switch].flip_in(edit flipped)
  }

  flipped
}
