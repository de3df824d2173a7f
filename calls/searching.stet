// Searching for a short solution, to rate a position or to guide a player home.

part of lamps

// The fewest presses that solve a position.
pub type Difficulty = exactly(Size) | at_most(Size)

// How many shortcuts a search may combine, which are the redundant switches that could save a
// press. Each one doubles its time, so a rating with 32 takes seconds, and with 40 takes minutes.
//
// An effort *covers* a board that has no more than that. It also covers one whose `max_presses()`
// is no more than the effort, nor than 16, and there it's quick however many switches there are.
pub type Effort = Size

const default_effort = 16

// Searches for the shortest solution, which may be shorter than the hints if some switches are
// redundant. If the effort doesn't cover the board, the answer is only an upper limit.
pub fn Game.difficulty(self, effort: Effort = default_effort) -> Difficulty {
  if @is_solved() { return :exactly(0) }

  search = Search.new(@board.solver, effort)
  fewest = search.fewest_presses(@hints)
  if search.is_exact() { :exactly(fewest) } else { :at_most(fewest) }
}

// Switches that turn a game's lamps off, in ascending order. If `is_shortest` is false, the route
// may still be a shortest one, but that isn't known.
pub data Route { switches: List<Int>, is_shortest: Bool }

// Returns a short way home, which may press redundant switches. It's never longer than
// `difficulty(effort)`. If that's exact, or two presses would do, it's the shortest solution that's
// first in dictionary order.
//
// The game remembers it, so the next one is no longer than this is, once each press since has been
// added to it or struck off it.
pub fn Game.route(edit self, effort: Effort = default_effort) -> Route {
  claim terminates
  claim identical(self, Game { ..old self, way_home: @way_home })
  claim identical(@way_home.visits, old @way_home.visits)
  claim @is_solved_by(result.switches) and bits.is_ascending(result.switches)
  claim if result.is_shortest { @needs_at_least(result.switches.size) }
  claim if result.switches.size <= 3 { result.is_shortest }
  claim result.is_shortest or @needs_at_least(3)
  claim @remembers(result.switches)
  claim every way: [Int] {
    if (old self).remembers(way) { result.switches.size <= way.size }
  }

  claim @knows_as_much_as(old self)

  route = @best_route(effort)
  @way_home.replace(route.switches, @board.switch_count())
  route
}

fn Game.best_route(self, effort: Effort) -> Route {
  claim @is_solved_by(result.switches) and bits.is_ascending(result.switches)
  claim if result.is_shortest { @needs_at_least(result.switches.size) }
  claim if result.switches.size <= 3 { result.is_shortest }
  claim result.is_shortest or @needs_at_least(3)
  claim every way: [Int] {
    if @remembers(way) { result.switches.size <= way.size }
  }

  if near.solve(@board.wiring, @lit) is some(switches) {
    return Route { switches, is_shortest: true }
  }

  search = Search.new(@board.solver, effort)
  if search.shortest(@hints, proof_only(@lit)) is some(switches) {
    return Route { switches, is_shortest: true }
  }

  remembered = @way_home.presses(@board.solver, proof_only(@lit), @hints)
  row = search.as_rated(@hints)
  rated = bits.numbers_in(row)
  proof routes.list_is_like_row(@board.solver, @hints, row, rated)
  switches = if rated.size < remembered.size { rated } else { remembered }

  // Two presses won't do, so three can't be beaten.
  Route { switches, is_shortest: switches.size <= 3 }
}
