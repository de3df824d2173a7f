import random
import ./helpers { LowEffort, Puzzle, shortest }
import ../boards
import ../lamps { Board, Game, Impossible, NotASolution, Route, UnknownLamp, UnknownSwitch }
import ../reference/plain
import ../reference/wirings { Style }

type Count = Int where 0 <= it <= 10
type Larger = Int where 1 <= it <= 150

fn all_lit(board: Board) -> Game {
  board.start(List.filled_by(board.lamp_count, lamp => Int(lamp)))
}

// Checks what holds of every route.
fn expect_sound(route: Route, game: Game, switches: [List<Int>], effort: Size) {
  presses = route.switches
  expect presses == plain.without_pairs(switches.size, presses)
  expect plain.after_presses(game.board.lamp_count, switches, game.lit_lamps(), presses).is_empty()
  match game.difficulty(effort) {
    :exactly(fewest) => expect presses.size == fewest and route.is_shortest
    :at_most(limit) => expect presses.size <= limit and route.is_shortest == (presses.size <= 3)
  }
}

test "the route is the first shortest solution, if the rating is exact or two presses do" (
  style: Style,
  lamp_count: Count,
  switch_count: Count,
  any_effort: Size,
  seed: Int,
) {
  var rng = random.new(seed)
  puzzle = Puzzle.draw(style, lamp_count, switch_count, :about_half, edit rng)
  best =
    plain.shortest(lamp_count, puzzle.switches, puzzle.lit) else panic("it was made by presses")
  started = puzzle.start()
  for effort in List.filled_by(10, effort => Size(effort)) + [any_effort] {
    var game = copy started
    route = game.route(effort)
    expect_sound(route, game, puzzle.switches, effort)
    if route.is_shortest { expect route.switches.size == best.size }
    if game.difficulty(effort) is :exactly(_) or best.size <= 2 { expect route == shortest(best) }
  }
}

test "on a larger board, the route is as good as any that uses the same shortcuts" (
  style: Style,
  lamp_count: Larger,
  extra_switches: Count,
  effort: LowEffort,
  seed: Int,
) {
  var rng = random.new(seed)
  puzzle = Puzzle.draw(style, lamp_count, lamp_count + extra_switches, :any_share, edit rng)
  sums = plain.sums_of_earlier(lamp_count, puzzle.switches)
  shortcuts = plain.shortcut_switches(sums)
  solutions = plain.solutions_with(puzzle.plain_solution(), shortcuts.first_items(effort), sums)
  best = solutions.min_by(each => (each.size, each[..])) else panic("the plain one is among them")

  var game = puzzle.start()
  route = game.route(effort)
  expect_sound(route, game, puzzle.switches, effort)
  expect route.switches.size <= best.size
  if shortcuts.size <= effort { expect route == shortest(best) }
}

test "the route takes a redundant switch that the hints go round" {
  var game = boards.grid(5, 5).start([19, 23, 24])
  expect game.hints_left() == 11
  expect game.route() == shortest([24])
  expect game.hints_left() == 11

  for switch in [0, 12] { game.press(switch) }
  expect game.route() == shortest([0, 12, 24])
  for switch in [0, 12, 24] { game.press(switch) }
  expect game.route() == shortest([])
}

test "a tie goes to the solution that's first in dictionary order" {
  var game = all_lit(boards.grid(5, 5))
  expect game.route() == shortest([0, 1, 5, 6, 8, 9, 12, 13, 14, 16, 17, 18, 21, 22, 24])
  expect game.hint() == 1

  var smaller = all_lit(boards.grid(4, 4))
  expect smaller.route() == shortest([1, 7, 8, 14])
}

// In each group of three switches, the last two do what the first and a shortcut do.
test "the first of 65,536 tied solutions is found, beyond the first line of 512" {
  var switches: List<List<Int>> = List.filled_by(648, lamp => [Int(lamp)])
  firsts = List.filled_by(16, group => 600 + group * 3)
  switches.append(firsts.map(first => [first, first + 1, first + 2]))
  var game = Board.new(648, switches).start(firsts.flat_map(first => [first + 1, first + 2]))
  expect game.route() == shortest(firsts + List.filled_by(16, group => 648 + group))
}

test "one or two presses are found on a board that's too redundant to search" {
  board = boards.grid(79, 79)
  var one = board.start([6161, 6239, 6240])
  var two = board.start([6121, 6161, 6199, 6200, 6201, 6239, 6240])
  expect one.route() == shortest([6240]) and two.route() == shortest([6200, 6240])
  for effort in [0, 1000] {
    expect one.route(effort) == shortest([6240]) and two.route(effort) == shortest([6200, 6240])
  }

  expect one.difficulty() == :at_most(1811)
}

type Few = Int where 0 <= it <= 2

test "two presses are found at no effort, among many that do the same" (
  style: Style,
  lamp_count: Count,
  count: Few,
  seed: Int,
) {
  var rng = random.new(seed)
  puzzle = Puzzle.draw(style, lamp_count, 40, :count(count), edit rng)
  tries = List.filled_by(40 * 40, at => plain.without_pairs(40, [at / 40, at % 40]))
    + List.filled_by(40, switch => plain.without_pairs(40, [switch]))
  first = tries
      .filter(presses => puzzle.is_solved_by(presses))
      .min_by(presses => (presses.size, presses[..]))
    else panic("it was made by presses")

  var game = puzzle.start()
  expect game.route(0) == shortest(first)
}

// A number picks a switch, whatever the size of the board or the route.
type Move = press(u8) | follow(u8) | ask(LowEffort) | press_unknown
type Moves = List<Move> where it.size <= 30

test "a route is never longer than the last, with the presses since, and following it gets home" (
  style: Style,
  lamp_count: Larger,
  switch_count: Larger,
  moves: Moves,
  seed: Int,
) {
  var rng = random.new(seed)
  puzzle = Puzzle.draw(style, lamp_count, switch_count, :count(6), edit rng)
  var game = puzzle.start(), way = puzzle.plain_solution()

  for move in moves {
    switch = match move {
      :press(pick) => Int(pick) % switch_count
      :follow(pick) => way.get(Int(pick) % max(way.size, 1)) else continue
      :ask(effort) => {
        route = game.route(effort)
        expect_sound(route, game, puzzle.switches, effort)
        expect route.switches.size <= way.size
        way = route.switches
        continue
      }
      :press_unknown => {
        expect game.press(switch_count) fails UnknownSwitch { .. }
        continue
      }
    }

    game.press(switch)
    way = plain.without_pairs(switch_count, way + [switch])
  }

  expect game.hint() == plain.solve(lamp_count, puzzle.switches, game.lit_lamps())?.first()
  for left in reverse 0..=way.size {
    route = game.route(rng.below(4))
    expect route.switches.size <= left
    game.press(rng.choice(route.switches) else break)
  }

  expect game.lit_lamps().is_empty()
}

test "a route that took more effort is remembered at less" {
  var game = boards.grid(9, 9).deal(60, 1), fresh = copy game
  best = game.route()
  expect fresh.route(0).switches.size == 60 and best.switches.size < 50
  expect game.route(0) == Route { switches: best.switches, is_shortest: false }
}

test "a route of two presses is remembered too" {
  var game = boards.grid(79, 79).start([6121, 6161, 6199, 6200, 6201, 6239, 6240])
  expect game.route(0) == shortest([6200, 6240])
  game.press(7)
  expect game.route(0) == shortest([7, 6200, 6240])
  game.press(6230)
  expect game.route(0) == Route { switches: [7, 6200, 6230, 6240], is_shortest: false }
}

test "a wrong press costs one at most, though it adds hundreds of hints" {
  var game = boards.tangle(3000, 5000, 5, 1).deal(50, 1)
  for switch in [4997, 4998, 4999] { game.press(switch) }
  expect game.hints_left() == 1441
  route = game.route().switches
  expect route.size <= 53

  // A saved game keeps its short way.
  var restored = game.board.start_with(game.lit_lamps(), route)
  for left in reverse 0..=route.size {
    switches = restored.route().switches
    expect switches.size <= left
    restored.press(switches.last() else break)
  }

  expect restored.lit_lamps().is_empty()
}

fn triangle() -> Board { Board.new(3, [[0, 1], [1, 2], [0, 2]]) }

test "a game starts with presses in any order, and a repeat cancels" {
  presses: List<Int> = each([1, 0], [0, 2, 0])
  var game = triangle().start_with([0, 2], presses)
  expect game.route() == shortest([2])
}

test "starting with presses is refused for the first of four reasons" {
  board = triangle()
  expect board.start_with([0, 2], [0]) fails NotASolution {}
  expect board.start_with([0, 2], [0, 3]) fails UnknownSwitch { switch: 3 }
  expect board.start_with([0, 2], [2, -1, -1]) fails UnknownSwitch { switch: -1 }
  expect board.start_with([1], [0]) fails Impossible { stuck_lamps: [0, 1, 2] }
  expect board.start_with([1], [3]) fails UnknownSwitch { switch: 3 }
  expect board.start_with([7], [3]) fails UnknownLamp { lamp: 7 }
}

expect "{NotASolution {}}" == "those presses don't turn the lamps off"

test "a game starts with just the presses that solve it, and its route is no longer" (
  style: Style,
  lamp_count: Larger,
  switch_count: Larger,
  count: Larger,
  seed: Int,
) {
  var rng = random.new(seed)
  puzzle = Puzzle.draw(style, lamp_count, switch_count, :count(count), edit rng)
  var game = puzzle.start_with_presses()
  expect game.lit_lamps() == puzzle.lit and game.hint() == puzzle.start().hint()
  route = game.route(0)
  expect_sound(route, game, puzzle.switches, 0)
  expect route.switches.size <= plain.without_pairs(switch_count, puzzle.presses).size

  if not puzzle.switches[puzzle.presses[0]].is_empty() {
    expect game.board.start_with(puzzle.lit, puzzle.presses[1..]) fails NotASolution {}
  }
}
