// Lamp puzzles on any board. Each switch flips some lamps, and the player has to turn them all off.
//
// Lamps and switches are numbered from 0. A position is a list of the lamps that are lit.

pub module

import ./algebra/bits
import ./algebra/hints { Hints }
import ./algebra/near
import ./algebra/pars
import ./algebra/routes
import ./algebra/search { Search }
import ./algebra/shuffle
import ./algebra/solver { Solver, are_presses, ranks_add_up, ranks_flip }
import ./algebra/wires { Miswired, Wiring, can_turn_off, is_wirable, turns_off }
import ./way_home { WayHome, is_marked_way }

// Why a description of a board was refused.
pub type WiringError = unknown_lamp(switch: Int, lamp: Int) | repeated_lamp(switch: Int, lamp: Int)

WiringError is Shown {
  fn text(self) -> Text {
    match self {
      :unknown_lamp(switch, lamp) => "switch {switch} lists lamp {lamp}, which isn't on the board"
      :repeated_lamp(switch, lamp) => "switch {switch} lists lamp {lamp} twice"
    }
  }
}

// A position, or a use of the wand, named a lamp that isn't on the board.
pub data UnknownLamp { lamp: Int }

UnknownLamp is Shown {
  fn text(self) -> Text { "lamp {@lamp} isn't on the board" }
}

// A press named a switch that isn't on the board.
pub data UnknownSwitch { switch: Int }

UnknownSwitch is Shown {
  fn text(self) -> Text { "switch {@switch} isn't on the board" }
}

// No presses turn a position's lamps off, and `stuck_lamps` shows why. An odd number of them are
// lit, and every switch flips an even number of them, so at least one will always be lit.
pub data Impossible { stuck_lamps: List<Int> }

Impossible is Shown {
  fn text(self) -> Text { "no presses turn off all of the lamps {@stuck_lamps}" }
}

// The presses that a game was to start with don't turn its lamps off.
pub data NotASolution {}

NotASolution is Shown {
  fn text(self) -> Text { "those presses don't turn the lamps off" }
}

// The board has no unsolved puzzle of the length that was asked for.
pub data NoSuchPuzzle { presses: Int, max_presses: Size }

NoSuchPuzzle is Shown {
  fn text(self) -> Text {
    if @max_presses == 0 { return "can't deal a puzzle, since no switch flips a lamp" }
    "can't deal a puzzle of {@presses} presses: this board's take from 1 to {@max_presses}"
  }
}

// A par can't be vouched for, since the board has `shortcuts` redundant switches that could save a
// press, and the effort doesn't cover that many.
pub data TooManyShortcuts { shortcuts: Size }

TooManyShortcuts is Shown {
  fn text(self) -> Text {
    "can't deal by par: the effort doesn't cover the redundant switches that could help, "
      + "of which this board has {@shortcuts}"
  }
}

// The search for a puzzle gave up. There may still be one, but a board's hardest pars may be out of
// reach of any seed that's tried, so try a lower par.
pub data NoPuzzleFound { par: Int }

NoPuzzleFound is Shown {
  fn text(self) -> Text {
    "didn't find a puzzle of par {@par}, though there may be one"
  }
}

// Which switches flip which lamps. A board never changes, and its copies share their memory.
pub type Board { pub readonly lamp_count: Size, wiring: Frozen<Wiring>, solver: Frozen<Solver> }
  claim @wiring.lamp_count == @lamp_count
  claim @solver.model().lamp_count == @lamp_count
    and identical(@solver.model().wiring, @wiring.switches)

// Makes a board with a switch for each item of `switches`, which lists the lamps that it flips.
// This does all of the elimination, so keep the board for as many puzzles as you like.
pub fn Board.new(lamp_count: Size, switches: [List<Int>]) -> Board fails WiringError {
  claim succeeds == every lamps in switches { is_wirable(lamps, lamp_count) }
  claim if fails mistake { is_mistake_in(mistake, switches, lamp_count) }
  claim if succeeds {
    result.lamp_count == lamp_count and result.switch_count() == switches.size
  }

  claim if succeeds {
    every switch, lamps in switches {
      every lamp: Int { result.flips(switch, lamp) == lamps.has(lamp) }
    }
  }

  wiring = Wiring.of(lamp_count, switches) catch Miswired { switch } {
    fail first_mistake(switch, switches[switch], lamp_count)
  }

  solver = Solver.new(wiring)
  Board { lamp_count, wiring: Frozen.of(wiring), solver: Frozen.of(solver) }
}

fn first_mistake(switch: Int, lamps: [Int], lamp_count: Size) -> WiringError {
  claim match result {
    :unknown_lamp(own, lamp) => own == switch and lamps.has(lamp) and not (0 <= lamp < lamp_count)
    :repeated_lamp(own, lamp) => own == switch and lamps.count_of(lamp) > 1
  }

  var seen = Set<Int>()
  for at, lamp in lamps {
    invariant every earlier in seen { lamps[..at].count_of(earlier) > 0 }

    if not (0 <= lamp < lamp_count) { return :unknown_lamp(switch, lamp) }

    // A repeat could mean one flip or two, and the wrong guess would give wrong hints.
    if not seen.add(lamp) { return :repeated_lamp(switch, lamp) }
  }

  panic("wiring with no mistake was refused")
}

pub fn Board.switch_count(self) -> Size { @wiring.switches.size }

// Returns the lamps that a switch flips, in ascending order.
pub fn Board.lamps_of(self, switch: Int) -> List<Int> {
  require 0 <= switch < @switch_count()
  claim never panics
  claim terminates
  claim every lamp: Int { result.has(lamp) == @flips(switch, lamp) }

  @wiring.switches[switch].lamps()
}

// Returns switches that turn these lamps off, in ascending order, or none if that's impossible.
// They can be pressed in any order.
pub fn Board.solve(self, lit: [Int]) -> List<Int>? fails UnknownLamp {
  claim never panics
  claim terminates
  claim succeeds == @has_lamps(lit)
  claim if fails UnknownLamp { lamp } { @is_unknown_in(lamp, lit) }
  claim if succeeds { (result is not none) == @can_turn_off(lit) }
  claim if succeeds and result is some(presses) { @turns_off(presses, lit) }

  // It's the textbook's answer, and there's no other like it.
  claim if succeeds and result is some(presses) {
    every other: [Int] { @is_plain_solution(other, lit) == (other == presses) }
  }

  position = @position(lit)
  presses = @solver.switches_of(try @solver.solve(position))
  prove every other: [Int] {
    if @is_plain_solution(other, lit) { other == presses }
  } by {
    if @is_plain_solution(other, lit) { @solver.has_one_plain_solution(other, presses, position) }
  }

  presses
}

pub fn Board.is_solvable(self, lit: [Int]) -> Bool fails UnknownLamp {
  claim never panics
  claim terminates
  claim succeeds == @has_lamps(lit)
  claim if fails UnknownLamp { lamp } { @is_unknown_in(lamp, lit) }
  claim if succeeds { result == @can_turn_off(lit) }

  @solver.is_solvable(@position(lit))
}

// Returns the most hints that any position needs. It's the number of switches, less those whose
// effect earlier switches can produce.
pub fn Board.max_presses(self) -> Size {
  claim never panics
  claim terminates
  claim result == range_list(0, @switch_count())
    .count(switch => not wires.is_redundant(@wiring.switches, switch))
  claim (result == 0) == every switch in 0..@switch_count() {
    every lamp: Int { not @flips(switch, lamp) }
  }

  proof @solver.has_essential_if_wired()
  proof @solver.count_of_essential()
  @solver.essential.size
}

// Deals a puzzle that takes exactly `presses` hints to solve, from 1 to `max_presses()`. All such
// puzzles are equally likely, and the same seed deals the same one again.
pub fn Board.deal(self, presses: Int, seed: Int) -> Game fails NoSuchPuzzle {
  claim never panics
  claim terminates
  claim if succeeds { identical(result.board, self) and result.remembers_hints() }
  claim succeeds == (1 <= presses <= @max_presses())
  claim if fails refusal {
    refusal.presses == presses and refusal.max_presses == @max_presses()
  }

  claim if succeeds {
    not result.are_lamps_off() and result.hints_left() == presses
  }

  claim if succeeds {
    any switches: [Int] { switches.size == presses and result.is_solved_by(switches) }
  }

  // No set of essential switches cancels out, so these can't leave the lamps off.
  essential = @solver.essential
  if not (1 <= presses <= essential.size) {
    fail NoSuchPuzzle { presses, max_presses: essential.size }
  }

  (ranks, chosen) = shuffle.pick(presses, essential.size, seed)
  scramble = ranks.map(rank => essential[rank])
  prove bits.holds(chosen, ranks[0])
  proof @solver.listed_ranks_flip(chosen, ranks, scramble)
  proof bits.count_shows_repeats(chosen, ranks)
  game = @game(@flipped_by(scramble), Hints.of(chosen))
  proof @solver.is_empty_when_off(game.hints.presses, game.lit)
  prove game.is_solved_by(scramble)  // The presses that lit the lamps turn them off again.
  game
}

// Deals a puzzle whose shortest solution has exactly `par` presses, and whose game remembers such a
// solution. Any such puzzle can come up, and the same seed gives the same puzzle or refusal again.
pub fn Board.deal_par(self, par: Int, seed: Int, effort: Effort = default_effort) -> Game
    fails NoSuchPuzzle | TooManyShortcuts | NoPuzzleFound {
  claim terminates
  claim (fails NoSuchPuzzle { .. }) == not (1 <= par <= @max_presses())
  claim if fails NoSuchPuzzle { presses, max_presses } {
    presses == par and max_presses == @max_presses()
  }

  claim if succeeds { identical(result.board, self) and not result.are_lamps_off() }
  claim if succeeds { result.needs_at_least(par) }
  claim if succeeds {
    any way: [Int] { way.size == par and result.remembers(way) }
  }

  max_presses = @max_presses()
  if not (1 <= par <= max_presses) { fail NoSuchPuzzle { presses: par, max_presses } }

  search = Search.new(@solver, effort)
  if not search.is_exact() {
    fail TooManyShortcuts { shortcuts: @solver.shortcut_count() }
  }

  presses = pars.find(search, par, seed) else fail NoPuzzleFound { par }
  lit = @flipped_by(presses.map(switch => Size(switch)))
  hints = @solver.solve(lit) else panic("presses made an impossible position")
  var game = @game(lit, hints)

  // The search trusts the rating, which isn't proved, so the route has the last word.
  route = game.best_route(effort)
  if not (route.is_shortest and route.switches.size == par) { panic("a puzzle has the wrong par") }

  game.way_home.replace(route.switches, @switch_count())
  prove game.is_solved_by([]) == game.are_lamps_off()
  game
}

fn Board.flipped_by(self, switches: [Size]) -> List<u64> {
  claim result.size == bits.words_for(@lamp_count)
  claim every switch in switches { switch < @switch_count() }
  claim every lamp: Int {
    bits.holds(result, lamp) == (@times_flipped(lamp, switches) % 2 == 1)
  }

  var flipped = bits.zeros(@lamp_count)
  for at, switch in switches {
    if switches.get(at + 6) is some(later) { @wiring.switches[later].prefetch() }
    @wiring.switches[switch].flip_in(edit flipped)
  }

  flipped
}

// Starts a game from a position that was made by hand, or saved from `Game.lit_lamps`.
pub fn Board.start(self, lit: [Int]) -> Game fails UnknownLamp | Impossible {
  claim never panics
  claim terminates
  claim succeeds == (@has_lamps(lit) and @can_turn_off(lit))
  claim (fails UnknownLamp { .. }) == not @has_lamps(lit)
  claim if fails UnknownLamp { lamp } { @is_unknown_in(lamp, lit) }
  claim if fails Impossible { stuck_lamps } { @are_stuck(stuck_lamps, lit) }
  claim if succeeds { identical(result.board, self) and result.remembers_hints() }
  claim if succeeds {
    every lamp: Int { bits.holds(result.lit, lamp) == lit.has(lamp) }
  }

  position = @position(lit)
  hints = @solver.solve(position) else {
    stuck_lamps = @solver.stuck_lamps(position)
    proof count_same(stuck_lamps, lamp => bits.holds(position, lamp), lamp => lit.has(lamp))
    fail Impossible { stuck_lamps }
  }

  @game(position, hints)
}

// Starts a game that remembers `presses` as its way home, so that a saved game or a handmade level
// keeps its short route. They may be in any order, and two presses of a switch cancel.
pub fn Board.start_with(self, lit: [Int], presses: [Int]) -> Game
    fails UnknownLamp | UnknownSwitch | Impossible | NotASolution {
  spec has_switches = every switch in presses { 0 <= switch < @switch_count() }

  claim never panics
  claim terminates
  claim succeeds == (@has_lamps(lit) and @turns_off(presses, lit))
  claim (fails UnknownLamp { .. }) == not @has_lamps(lit)
  claim (fails UnknownSwitch { .. }) == (@has_lamps(lit) and not has_switches)
  claim (fails Impossible { .. }) == (@has_lamps(lit) and has_switches and not @can_turn_off(lit))
  claim if fails UnknownLamp { lamp } { @is_unknown_in(lamp, lit) }
  claim if fails UnknownSwitch { switch } {
    presses.has(switch) and not (0 <= switch < @switch_count())
  }

  claim if fails Impossible { stuck_lamps } { @are_stuck(stuck_lamps, lit) }
  claim if succeeds { identical(result.board, self) and result.remembers(presses) }
  claim if succeeds {
    every lamp: Int { bits.holds(result.lit, lamp) == lit.has(lamp) }
  }

  position = @position(lit)
  switches = presses.map(switch => {
    if not (0 <= switch < @switch_count()) { fail UnknownSwitch { switch } }
    Size(switch)
  })

  var game = @start(lit)
  flipped = @flipped_by(switches)
  proof if @turns_off(presses, lit) { bits.same_bits_are_equal(flipped, position) }
  if flipped != position { fail NotASolution {} }

  game.way_home.replace(presses, @switch_count())
  game
}

fn Board.position(self, lit: [Int]) -> List<u64> fails UnknownLamp {
  claim succeeds == @has_lamps(lit)
  claim if fails UnknownLamp { lamp } { @is_unknown_in(lamp, lit) }
  claim if succeeds {
    @solver.is_position(result) and can_turn_off(@wiring.switches, result) == @can_turn_off(lit)
  }

  claim if succeeds {
    every lamp: Int { bits.holds(result, lamp) == lit.has(lamp) }
  }

  bits.row_of(lit, @lamp_count) else {
    lamp = lit.first_where(lamp => not (0 <= lamp < @lamp_count)) else panic("all are on the board")
    fail UnknownLamp { lamp }
  }
}

// A puzzle that's being played. It keeps its hints up to date, so they need no elimination.
pub type Game { pub readonly board: Board, lit: List<u64>, hints: Hints, way_home: WayHome }
  // However the game began, and whatever has been pressed, its hints turn its lamps off.
  claim @board.solver.solves(@hints.presses, @lit)
    and @lit.size == bits.words_for(@board.lamp_count)
  claim @way_home.fits(@board.solver)

// Makes a game that remembers its hints as the way home.
inline fn Board.game(self, take lit: List<u64>, take hints: Hints) -> Game {
  proved require @solver.solves(hints.presses, lit) and lit.size == bits.words_for(@lamp_count)

  Game { board: self, lit, hints, way_home: WayHome.by_hints(@switch_count()) }
}

// Presses any switch, whether or not it was the hint. A second press undoes the first.
pub fn Game.press(edit self, switch: Int) fails UnknownSwitch {
  claim never panics
  claim terminates
  claim succeeds == (0 <= switch < @board.switch_count())
  claim if fails refusal { refusal.switch == switch and identical(self, old self) }
  claim identical(@board, old @board)
  claim if succeeds {
    every lamp: Int {
      bits.holds(@lit, lamp) == (bits.holds(old @lit, lamp) != @board.flips(switch, lamp))
    }
  }

  // The switch is added to the way that the game remembers, or struck off it.
  claim every way: [Int] {
    if succeeds and (old self).remembers(way) {
      @remembers(way + [switch]) and every at in 0..way.size {
        if way[at] == switch { @remembers(way.without(at)) }
      }
    }
  }

  // Each hint is a press nearer the end.
  claim if (old self).hint() == switch { @hints_left() == (old self).hints_left() - 1 }

  if not (0 <= switch < @board.switch_count()) { fail UnknownSwitch { switch } }

  @board.wiring.switches[switch].flip_in(edit @lit)
  @board.solver.follow_press(edit @hints, switch)
  @way_home.follow_press(@board.solver, switch)
  proof if old @hints.first is some(rank) and @board.solver.essential[rank] == switch {
    bits.count_without(old @hints.presses, @hints.presses, rank)
  }
}

// The wand, which lights one lamp or puts it out without a press. It's refused if no presses could
// then turn the lamps off, and `Impossible` is about the position that it would have left.
//
// If it brings back a position that the game has had since the last press, the way home is no
// longer than it was then.
pub fn Game.set_lamp(edit self, lamp: Int, lit: Bool) fails UnknownLamp | Impossible {
  spec is_on_board = 0 <= lamp < (old @board).lamp_count
  spec is_already_so = bits.holds(old @lit, lamp) == lit

  claim never panics
  claim terminates
  claim succeeds == (is_on_board and (is_already_so or @board.can_turn_off([lamp])))
  claim (fails UnknownLamp { .. }) == not is_on_board
  claim if fails UnknownLamp { lamp: unknown } { unknown == lamp }
  claim if fails Impossible { stuck_lamps } { @board.are_stuck(stuck_lamps, [lamp]) }
  claim if fails or is_already_so { identical(self, old self) }
  claim identical(@board, old @board) and @way_home.revision == old @way_home.revision
  claim if succeeds { bits.holds(@lit, lamp) == lit }
  claim every other: Int {
    other == lamp or bits.holds(@lit, other) == bits.holds(old @lit, other)
  }

  claim @knows_as_much_as(old self)
  claim (old @way_home.visits).has(@lit) or @way_home.marks == old @way_home.marks

  // So setting the lamp straight back restores the way.
  claim if @lit != old @lit and @board.solver.has_redundant() {
    @way_home.has_just_left(old @lit, old @way_home.marks)
  }

  claim every marks: List<u64> {
    if @lit != old @lit and (old @way_home).has_just_left(@lit, marks) { @way_home.marks == marks }
  }

  if not (0 <= lamp < @board.lamp_count) { fail UnknownLamp { lamp } }
  if @is_lit(lamp) == lit { return }

  // Hints add up as positions do, so the change can be solved just if this lamp alone can.
  change = @board.start([lamp]).hints.presses
  @way_home.leave(@board.solver, @lit)
  @flip_lamp(lamp, change)
  @way_home.arrive(@board.solver, @lit, @hints)
}

// Takes the hints for that lamp alone.
fn Game.flip_lamp(edit self, lamp: Size, change: [u64]) {
  proved require lamp < @board.lamp_count and are_presses(change, @board.solver.essential.size)
  proved require every each: Int {
    ranks_flip(@board.solver.wiring(), @board.solver.essential, change, each) == (each == lamp)
  }

  claim never panics
  claim identical(self, Game { ..old self, lit: @lit, hints: @hints })
  claim every each: Int {
    bits.holds(@lit, each) == (bits.holds(old @lit, each) != (each == lamp))
  }

  bits.flip(edit @lit, lamp)
  @hints.toggle_all(change)
  proof ranks_add_up(
    @board.solver.wiring(),
    @board.solver.essential,
    @hints.presses,
    old @hints.presses,
    change,
  )
}

// Returns the switch to press next, or none if the lamps are all off.
pub fn Game.hint(self) -> Int? {
  claim never panics
  claim terminates
  claim (result is none) == @are_lamps_off()
  claim if result is some(switch) { 0 <= switch < @board.switch_count() }

  // It's the first press of the textbook's answer, so it depends only on the lamps.
  claim every plain: [Int] {
    if wires.is_plain_solution(@board.wiring.switches, plain, @lit) { result == plain.first() }
  }

  proof @board.solver.starts_as_plain(@hints, @lit)
  proof @board.solver.is_empty_when_off(@hints.presses, @lit)
  @board.solver.essential[try @hints.first]
}

// Returns how many hints the player would have to follow to finish.
pub fn Game.hints_left(self) -> Size {
  claim never panics
  claim terminates
  claim (result == 0) == @are_lamps_off()

  proof bits.count_of_empty(@hints.presses)
  proof @board.solver.is_empty_when_off(@hints.presses, @lit)
  bits.count(@hints.presses)
}

// The fewest presses that solve a position.
pub type Difficulty = exactly(Size) | at_most(Size)

// How many redundant switches a search may combine. Each one that could save a press doubles its
// time, so a rating with 32 of those takes seconds, and with 40 takes minutes.
//
// An effort *covers* a board that has no more than that. It also covers one whose `max_presses()`
// is no more than the effort, nor than 16, and there it's quick however many switches there are.
pub type Effort = Size

const default_effort = 16

// Searches for the shortest solution, which may be shorter than the hints if some switches are
// redundant. If the effort doesn't cover the board, the answer is only an upper limit.
pub fn Game.difficulty(self, effort: Effort = default_effort) -> Difficulty {
  if @is_solved() { return :exactly(0) }

  search = Search.new(@board.solver, effort)
  fewest = search.fewest_presses(@hints)
  if search.is_exact() { :exactly(fewest) } else { :at_most(fewest) }
}

// Switches that turn a game's lamps off, in ascending order. If `is_shortest` is false, the route
// may still be a shortest one, but that isn't known.
pub data Route { switches: List<Int>, is_shortest: Bool }

// Returns a short way home, which may press redundant switches. It's never longer than
// `difficulty(effort)`. If that's exact, or two presses would do, it's the shortest solution that's
// first in dictionary order.
//
// The game remembers it, so the next one is no longer than this is, once each press since has been
// added to it or struck off it.
pub fn Game.route(edit self, effort: Effort = default_effort) -> Route {
  claim terminates
  claim identical(self, Game { ..old self, way_home: @way_home })
  claim identical(@way_home.visits, old @way_home.visits)
  claim @is_solved_by(result.switches) and bits.is_ascending(result.switches)
  claim if result.is_shortest { @needs_at_least(result.switches.size) }
  claim if result.switches.size <= 3 { result.is_shortest }
  claim result.is_shortest or @needs_at_least(3)
  claim @remembers(result.switches)
  claim every way: [Int] {
    if (old self).remembers(way) { result.switches.size <= way.size }
  }

  claim @knows_as_much_as(old self)

  route = @best_route(effort)
  @way_home.replace(route.switches, @board.switch_count())
  route
}

fn Game.best_route(self, effort: Effort) -> Route {
  claim @is_solved_by(result.switches) and bits.is_ascending(result.switches)
  claim if result.is_shortest { @needs_at_least(result.switches.size) }
  claim if result.switches.size <= 3 { result.is_shortest }
  claim result.is_shortest or @needs_at_least(3)
  claim every way: [Int] {
    if @remembers(way) { result.switches.size <= way.size }
  }

  if near.solve(@board.wiring, @lit) is some(switches) {
    return Route { switches, is_shortest: true }
  }

  search = Search.new(@board.solver, effort)
  if search.shortest(@hints, proof_only(@lit)) is some(switches) {
    return Route { switches, is_shortest: true }
  }

  remembered = @way_home.presses(@board.solver, proof_only(@lit), @hints)
  row = search.as_rated(@hints)
  rated = bits.numbers_in(row)
  proof routes.list_is_like_row(@board.solver, @hints, row, rated)
  switches = if rated.size < remembered.size { rated } else { remembered }

  // Two presses won't do, so three can't be beaten.
  Route { switches, is_shortest: switches.size <= 3 }
}

pub fn Game.is_solved(self) -> Bool {
  claim never panics
  claim terminates
  claim result == @are_lamps_off()

  proof @board.solver.is_empty_when_off(@hints.presses, @lit)
  @hints.first is none
}

pub fn Game.is_lit(self, lamp: Int) -> Bool {
  require 0 <= lamp < @board.lamp_count
  claim never panics
  claim terminates
  claim result == bits.holds(@lit, lamp)

  bits.has(@lit, lamp)
}

// Returns the position, in ascending order.
pub fn Game.lit_lamps(self) -> List<Int> {
  claim never panics
  claim terminates
  claim every lamp: Int { result.has(lamp) == bits.holds(@lit, lamp) }
  claim bits.is_ascending(result) and result.is_empty() == @are_lamps_off()

  bits.numbers_in(@lit)
}

// The claims above are written in terms of these definitions, which are never compiled.

spec fn is_mistake_in(mistake: WiringError, switches: [List<Int>], lamp_count: Int) -> Bool {
  match mistake {
    :unknown_lamp(switch, lamp) =>
      switches.get(switch) is some(lamps) and lamps.has(lamp) and not (0 <= lamp < lamp_count)
    :repeated_lamp(switch, lamp) => switches.get(switch) is some(lamps) and lamps.count_of(lamp) > 1
  }
}

spec fn Board.flips(self, switch: Int, lamp: Int) -> Bool {
  wires.flips(@wiring.switches, switch, lamp)
}

spec fn Board.has_lamps(self, lamps: [Int]) -> Bool {
  every lamp in lamps { 0 <= lamp < @lamp_count }
}

spec fn Board.is_unknown_in(self, lamp: Int, lit: [Int]) -> Bool {
  lit.has(lamp) and not (0 <= lamp < @lamp_count)
}

spec fn Board.times_flipped(self, lamp: Int, presses: [Int]) -> Int {
  wires.times_flipped(@wiring.switches, presses, lamp)
}

// These presses flip each lit lamp an odd number of times, and each other lamp an even number.
spec fn Board.turns_off(self, presses: [Int], lit: [Int]) -> Bool {
  (every switch in presses { 0 <= switch < @wiring.switches.size })
    and every lamp: Int { lit.has(lamp) == (@times_flipped(lamp, presses) % 2 == 1) }
}

spec fn Board.is_plain_solution(self, presses: [Int], lit: [Int]) -> Bool {
  @turns_off(presses, lit)
    and bits.is_ascending(presses)
    and every switch in presses { not wires.is_redundant(@wiring.switches, switch) }
}

spec fn Board.can_turn_off(self, lit: [Int]) -> Bool {
  any presses: [Int] { @turns_off(presses, lit) }
}

// An odd number of these lamps are lit, though every switch flips an even number of them.
spec fn Board.are_stuck(self, lamps: [Int], lit: [Int]) -> Bool {
  bits.is_ascending(lamps)
    and lamps.count(lamp => lit.has(lamp)) % 2 == 1
    and every switch in 0..@wiring.switches.size {
      lamps.count(lamp => @flips(switch, lamp)) % 2 == 0
    }
}

spec fn Game.is_solved_by(self, presses: [Int]) -> Bool {
  turns_off(@board.wiring.switches, presses, @lit)
}

// No fewer presses turn the lamps off.
spec fn Game.needs_at_least(self, count: Int) -> Bool {
  every presses: [Int] {
    if @is_solved_by(presses) { count <= presses.size }
  }
}

// These presses are the way home that the game has in mind, in any order and perhaps with repeats.
pub spec fn Game.remembers(self, way: [Int]) -> Bool {
  is_marked_way(@way_home.marks, @board.solver, @lit, way)
}

pub spec fn Game.position(self) -> List<u64> { @lit }

// The game has this way home in mind, for its own position or one that the wand has left.
pub spec fn Game.knows(self, position: List<u64>, way: [Int]) -> Bool {
  if position == @lit { @remembers(way) } else { @way_home.keeps(@board.solver, position, way) }
}

// For every way that the earlier game knew, this one knows one that's no longer.
spec fn Game.knows_as_much_as(self, earlier: Game) -> Bool {
  every position: List<u64> {
    every known: [Int] {
      if earlier.knows(position, known) {
        any way: [Int] { way.size <= known.size and @knows(position, way) }
      }
    }
  }
}

// The games differ only in what they know of other positions.
pub spec fn Game.is_like(self, other: Game) -> Bool {
  identical(self, Game { ..other, way_home: @way_home })
    and @way_home.marks == other.way_home.marks
    and @way_home.revision == other.way_home.revision
}

spec fn Game.remembers_hints(self) -> Bool {
  every plain: [Int] {
    if wires.is_plain_solution(@board.wiring.switches, plain, @lit) { @remembers(plain) }
  }
}

spec fn Game.are_lamps_off(self) -> Bool {
  every lamp: Int { not bits.holds(@lit, lamp) }
}

// On one board, a game's lamps decide its position and its hints.
internal proof fn Game.is_told_by_lamps(self, other: Game) {
  require identical(@board, other.board)
  require every lamp: Int { bits.holds(@lit, lamp) == bits.holds(other.lit, lamp) }
  claim @lit == other.lit and identical(@hints, other.hints)

  bits.same_bits_are_equal(@lit, other.lit)
  @board.solver.has_one_set_of_hints(@hints.presses, other.hints.presses, @lit)
}
