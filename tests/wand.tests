import parallel
import random
import ./helpers { Puzzle, shortest }
import ../boards
import ../lamps { Board, Game, Impossible, Route, UnknownLamp, UnknownSwitch }
import ../reference/plain
import ../reference/wirings { Style }
import ../support/readback { wiring_of }

fn follow_hints(edit game: Game) {
  for _ in 0..game.hints_left() { game.press(game.hint() else panic("the hints ran out")) }
}

test "play goes on from the wand's position, and setting a lamp as it is changes nothing" {
  var game = boards.grid(3, 3).start([0, 1, 3, 4])
  expect game.hints_left() == 6
  for (lamp, lit) in [(4, false), (4, false), (0, true)] {
    game.set_lamp(lamp, lit)
    expect game.lit_lamps() == [0, 1, 3] and game.hint() == 0 and game.hints_left() == 1
    expect game.route() == shortest([0]) and game.difficulty() == :exactly(1)
  }
}

test "putting out the last lamp solves the game, and lighting one starts play again" {
  var game = boards.grid(3, 3).start([4])
  game.set_lamp(4, lit: false)
  expect game.is_solved() and game.hint() is none and game.route() == shortest([])

  game.set_lamp(4, lit: true)
  expect not game.is_solved() and game.hint() == 1 and game.hints_left() == 5
  expect game.route() == shortest([1, 3, 4, 5, 7])
}

test "the wand can shorten the way home" {
  var game = boards.grid(5, 5).start([12, 19, 23, 24])
  expect game.difficulty() == :exactly(10)
  game.set_lamp(12, lit: false)
  expect game.route() == shortest([24]) and game.hint() == 0 and game.hints_left() == 11
  game.press(24)
  expect game.is_solved()
}

test "the wand can lengthen the way home" {
  var game = boards.grid(5, 5).start([7, 11, 12, 13, 17])
  expect game.route() == shortest([12])
  game.set_lamp(12, lit: false)
  expect game.difficulty() == :exactly(10) and game.hint() == 1
  expect game.route() == shortest([0, 1, 7, 10, 13, 15, 19, 21, 22, 24])
}

test "a lamp that isn't there is refused, and nothing changes" {
  lamp = each(9, -1, Int.max_value(), Int.min_value())
  var game = boards.grid(3, 3).start([0, 1, 3])
  expect game.set_lamp(lamp, lit: each(true, false)) fails UnknownLamp { lamp }
  expect game.lit_lamps() == [0, 1, 3] and game.route() == shortest([0])
}

test "a lamp that would leave the game impossible is refused, and nothing changes" {
  stuck_lamps: List<Int> = [1, 2, 3, 5, 7, 9, 10, 11, 13, 14, 15, 17, 19, 21, 22, 23]
  var game = boards.grid(5, 5).start([0, 1, 5])
  expect game.set_lamp(1, lit: false) fails Impossible { stuck_lamps }
  expect game.set_lamp(2, lit: true) fails Impossible { stuck_lamps }

  // Such a lamp can still be set to what it is.
  game.set_lamp(1, lit: true)
  game.set_lamp(2, lit: false)
  expect game.lit_lamps() == [0, 1, 5] and game.hint() == 0 and game.route() == shortest([0])
}

test "the wand can change five lamps of the classic board, however the game began" {
  board = boards.grid(5, 5)
  began = each(board.deal(9, 1), board.deal_par(6, 7), board.start([]))
  var changed = List<Int>()
  for lamp in 0..25 {
    var game = copy began
    game.set_lamp(lamp, lit: not game.is_lit(lamp)) catch Impossible(_) { continue }
    changed.push(lamp)
    follow_hints(edit game)
    expect game.lit_lamps().is_empty()
  }

  expect changed == [6, 8, 12, 16, 18]
}

const short_way: List<Int> = [395, 396, 397, 398, 399]

// No search of this board finds `short_way`, so the game has to remember it.
fn game_with_short_way() -> Game {
  board = boards.tangle(200, 400, 5, 1)
  board.start_with(short_way.flat_map(switch => board.lamps_of(switch)), short_way)
}

test "setting a lamp and setting it back keeps the short way home" {
  var game = game_with_short_way()
  expect game.lit_lamps().size == 25 and game.hints_left() == 105
  game.set_lamp(0, lit: false)
  expect game.hints_left() == 104
  game.set_lamp(0, lit: true)
  expect game.hints_left() == 105 and game.route().switches == short_way
}

test "the short way home outlasts a route that's shown before the lamp is set back" {
  var game = game_with_short_way()
  game.set_lamp(0, lit: false)
  _ = game.route()
  game.set_lamp(0, lit: true)
  expect game.route().switches == short_way
}

test "the short way home outlasts several lamps, with a route after each" {
  var game = game_with_short_way()
  for (lamp, lit) in [(0, false), (1, true), (1, false), (0, true)] {
    game.set_lamp(lamp, lit)
    var followed = copy game
    for switch in game.route().switches { followed.press(switch) }
    expect followed.lit_lamps().is_empty()
  }

  expect game.route().switches == short_way
}

test "the way that the wand brings back outlasts a later press" {
  var game = game_with_short_way()
  game.set_lamp(0, lit: false)
  _ = game.route()
  game.set_lamp(0, lit: true)
  game.press(395)
  expect game.route().switches == short_way[1..]
}

test "the short way home outlasts refusals, and setting a lamp as it is" {
  var game = game_with_short_way()
  game.set_lamp(0, lit: false)
  _ = game.route()
  expect game.press(400) fails UnknownSwitch { switch: 400 }
  expect game.set_lamp(200, lit: true) fails UnknownLamp { lamp: 200 }
  game.set_lamp(0, lit: false)
  game.set_lamp(0, lit: true)
  expect game.route().switches == short_way
}

test "a press between two uses of the wand is added to the way, if no route is asked for" {
  var game = game_with_short_way()
  game.set_lamp(0, lit: false)
  game.press(7)
  game.set_lamp(0, lit: true)
  expect game.route() == Route { switches: [7, 395, 396, 397, 398, 399], is_shortest: false }
}

test "a better way that's found while a lamp is changed is kept" {
  alone: List<List<Int>> = List.filled_by(9, lamp => [Int(lamp)])
  var game = Board.new(9, alone + [[0, 1, 2, 3], [4, 5, 6, 7]]).start([0, 1, 2, 3, 4, 5, 6, 7, 8])
  expect route_of(game).switches.size == 9
  game.set_lamp(8, lit: false)
  expect game.route(0) == shortest([9, 10])
  game.set_lamp(8, lit: true)
  expect game.route(0) == shortest([8, 9, 10])
}

test "the hints lead home from a lamp that's lit on a large board" {
  var game = boards.grid(70, 70).start([0, 1, 70])
  game.set_lamp(2485, lit: true)
  expect game.hints_left() == 1802
  follow_hints(edit game)
  expect game.is_solved() and game.lit_lamps().is_empty()
}

test "the wand can change no lamp of a ring of six" {
  var game = boards.ring(6).start([])
  expect game.set_lamp(each(0..6), lit: true) fails Impossible { .. }
}

type Count = Int where 1 <= it <= 80

// A number picks a switch or a lamp, whatever the size of the board.
type Move = press(u8) | set(u8, Bool) | flip_and_undo(u8) | ask
type Moves = List<Move> where it.size <= 20

// At no effort, a route shows the way that the game remembers wherever that beats the hints.
fn route_of(game: Game) -> Route {
  var asked = copy game
  asked.route(0)
}

// The way home that a game should remember, and the one that it had at each position that the wand
// has left since the last press.
data PlainWayHome { way: List<Int>, visits: Map<List<Int>, PlainVisit> = Map() }
data PlainVisit { way: List<Int>, is_before_a_route: Bool = false }

fn PlainWayHome.follow_wand(edit self, board: Board, from: [Int], lamp: Int) {
  switches = wiring_of(board)
  hints = plain.solve(board.lamp_count, switches, [lamp]) else panic("it can't change alone")
  @visits[from.list()] = PlainVisit { way: plain.without_pairs(switches.size, @way) }
  @way = plain.without_pairs(switches.size, @way + hints)

  to = plain.with_lamp(board.lamp_count, from, lamp, not from.has(lamp))
  earlier = @visits.get(to) else return
  if not (earlier.is_before_a_route and @way.size < earlier.way.size) { @way = earlier.way }
}

test "among presses and routes, the wand does as a plain list of lamps says" (
  style: Style,
  lamp_count: Count,
  switch_count: Count,
  moves: Moves,
  seed: Int,
) {
  var rng = random.new(seed)
  var puzzle = Puzzle.draw(style, lamp_count, switch_count, :count(6), edit rng)
  var game = puzzle.start_with_presses(), way_home = PlainWayHome { way: puzzle.presses }
  board = game.board

  for move in moves {
    before = route_of(game)
    match move {
      :press(pick) => {
        switch = Int(pick) % switch_count
        game.press(switch)
        puzzle.press(switch)
        way_home = PlainWayHome { way: way_home.way + [switch] }
      }
      :set(pick, is_lit) => {
        lamp = Int(pick) % lamp_count
        wanted = plain.with_lamp(lamp_count, puzzle.lit, lamp, is_lit)
        if plain.stuck_lamps(lamp_count, puzzle.switches, wanted) is some(stuck_lamps) {
          expect game.set_lamp(lamp, is_lit) fails Impossible { stuck_lamps }
        } else {
          game.set_lamp(lamp, is_lit)
          if wanted != puzzle.lit {
            way_home.follow_wand(board, puzzle.lit, lamp)
            puzzle.lit = wanted
          }
        }
      }
      :flip_and_undo(pick) => {
        lamp = Int(pick) % lamp_count
        if not board.is_solvable([lamp]) { continue }
        for is_lit in [not puzzle.lit.has(lamp), puzzle.lit.has(lamp)] {
          way_home.follow_wand(board, game.lit_lamps(), lamp)
          game.set_lamp(lamp, is_lit)
        }

        expect route_of(game) == before
      }
      :ask => {
        way_home.way = game.route(3).switches
        for _, edit earlier in way_home.visits { earlier.is_before_a_route = true }
      }
    }

    solution = puzzle.plain_solution()
    expect game.lit_lamps() == puzzle.lit and game.is_solved() == puzzle.lit.is_empty()
    expect game.hint() == solution.first() and game.hints_left() == solution.size
    expect game.difficulty(3) == board.start(puzzle.lit).difficulty(3)
    expect route_of(game) == route_of(board.start_with(puzzle.lit, way_home.way))
  }

  follow_hints(edit game)
  expect game.lit_lamps().is_empty()
}

type Few = Int where 1 <= it <= 4

// With so few lamps to set, positions keep coming back: in reverse order, by redoing what was
// undone, and in other orders too.
test "when the wand brings a position back, its route is no longer than it was" (
  style: Style,
  lamp_count: Count,
  wand_count: Few,
  seed: Int,
) {
  var rng = random.new(seed)
  puzzle = Puzzle.draw(style, lamp_count, lamp_count * 3, :count(rng.below(8)), edit rng)
  var game = puzzle.start_with_presses()
  lamps = wirings.numbers_below(lamp_count, wand_count, edit rng)

  var length_at = Map<List<Int>, Int>()
  for _ in 0..30 {
    if rng.chance(0.6) { _ = game.route(rng.below(9)) }
    before = route_of(game)
    length_at[game.lit_lamps()] = before.switches.size

    lamp = lamps[rng.below(wand_count)]
    game.set_lamp(lamp, not game.is_lit(lamp)) catch Impossible(_) { continue }
    route = route_of(game).switches
    expect plain.after_presses(lamp_count, puzzle.switches, game.lit_lamps(), route).is_empty()
    if length_at.get(game.lit_lamps()) is some(length) { expect route.size <= length }

    var undone = copy game
    undone.set_lamp(lamp, not undone.is_lit(lamp))
    expect route_of(undone) == before
  }
}

// Returns the route after the wand has been tried on some lamps of a game.
fn route_after_random_settings(began: Game, seed: Int) -> Route {
  var game = copy began, rng = random.new(seed)
  for lamp in wirings.numbers_below(game.board.lamp_count, 20, edit rng) {
    game.set_lamp(lamp, lit: rng.chance(0.5)) catch Impossible(_) {}
  }

  game.route()
}

test "wands that are used at the same time affect neither the board nor its other games" {
  shared_game = boards.grid(11, 11).deal(30, 1)
  seeds = List.filled_by(16, seed => Int(seed))
  expect parallel.map(seeds, seed => route_after_random_settings(shared_game, seed))
    == seeds.map(seed => route_after_random_settings(boards.grid(11, 11).deal(30, 1), seed))
  expect shared_game.lit_lamps() == shared_game.board.deal(30, 1).lit_lamps()
}
