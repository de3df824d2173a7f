import random
import ../boards
import ../lamps { Board, Game, Route }
import ../reference/plain
import ../reference/wirings { Style }

type Count = Int where 0 <= it <= 10
type Larger = Int where 1 <= it <= 150
type Effort = Int where 0 <= it <= 10

fn shortest(take switches: List<Int>) -> Route { Route { switches, is_shortest: true } }

fn all_lit(board: Board) -> Game {
  board.start(List.filled_by(board.lamp_count, lamp => Int(lamp)))
}

// Checks all that holds of any route, given the game as it was before it was asked.
fn expect_sound(route: Route, game: Game, switches: [List<Int>], effort: Size) {
  presses = route.switches
  expect presses == plain.without_pairs(switches.size, presses)
  expect plain.after_presses(game.board.lamp_count, switches, game.lit_lamps(), presses).is_empty()
  match game.difficulty(effort) {
    :exactly(fewest) => expect presses.size == fewest and route.is_shortest
    :at_most(limit) => expect presses.size <= limit and route.is_shortest == (presses.size <= 3)
  }
}

test "the route is the first shortest solution, if the rating is exact or two presses do" (
  style: Style,
  lamp_count: Count,
  switch_count: Count,
  any_effort: Size,
  seed: Int,
) {
  var rng = random.new(seed)
  switches = wirings.wiring(style, lamp_count, switch_count, edit rng)
  lit = plain.after_presses(lamp_count, switches, [], wirings.subset(switch_count, 0.5, edit rng))
  best = plain.shortest(lamp_count, switches, lit) else panic("it was made by presses")
  started = Board.new(lamp_count, switches).start(lit)
  for effort in List.filled_by(10, effort => Size(effort)) + [any_effort] {
    route = started.route(effort)
    expect_sound(route, started, switches, effort)
    if route.is_shortest { expect route.switches.size == best.size }
    if started.difficulty(effort) is :exactly(_) or best.size <= 2 {
      expect route == shortest(best)
    }
  }
}

test "on a larger board, the route is as good as any that uses the same shortcuts" (
  style: Style,
  lamp_count: Larger,
  extra_switches: Count,
  effort: Effort,
  seed: Int,
) {
  var rng = random.new(seed)
  switches = wirings.wiring(style, lamp_count, lamp_count + extra_switches, edit rng)
  presses = wirings.subset(switches.size, rng.float(), edit rng)
  lit = plain.after_presses(lamp_count, switches, [], presses)
  solution = plain.solve(lamp_count, switches, lit) else panic("it was made by presses")
  sums = plain.sums_of_earlier(lamp_count, switches)
  shortcuts = plain.shortcut_switches(sums)
  solutions = plain.solutions_with(solution, shortcuts.first_items(effort), sums)
  best = solutions.min_by(each => (each.size, each[..])) else panic("the plain one is among them")

  started = Board.new(lamp_count, switches).start(lit)
  route = started.route(effort)
  expect_sound(route, started, switches, effort)
  expect route.switches.size <= best.size
  if shortcuts.size <= effort { expect route == shortest(best) }
}

test "the route takes a redundant switch that the hints go round" {
  var game = boards.grid(5, 5).start([19, 23, 24])
  expect game.hints_left() == 11
  expect game.route() == shortest([24])
  expect game.hints_left() == 11

  for switch in [0, 12] { game.press(switch) }
  expect game.route() == shortest([0, 12, 24])
  for switch in [0, 12, 24] { game.press(switch) }
  expect game.route() == shortest([])
}

test "a tie goes to the solution that's first in dictionary order" {
  game = all_lit(boards.grid(5, 5))
  expect game.route() == shortest([0, 1, 5, 6, 8, 9, 12, 13, 14, 16, 17, 18, 21, 22, 24])
  expect game.hint() == 1

  smaller = all_lit(boards.grid(4, 4))
  expect smaller.route() == shortest([1, 7, 8, 14])
}

// In each group of three switches, the last two do what the first and a shortcut do.
test "the first of 65,536 tied solutions is found, beyond the first line of 512" {
  var switches: List<List<Int>> = List.filled_by(648, lamp => [Int(lamp)])
  firsts = List.filled_by(16, group => 600 + group * 3)
  switches.append(firsts.map(first => [first, first + 1, first + 2]))
  game = Board.new(648, switches).start(firsts.flat_map(first => [first + 1, first + 2]))
  expect game.route() == shortest(firsts + List.filled_by(16, group => 648 + group))
}

test "one or two presses are found on a board that's too redundant to search" {
  board = boards.grid(79, 79)
  one = board.start([6161, 6239, 6240])
  two = board.start([6121, 6161, 6199, 6200, 6201, 6239, 6240])
  expect one.route() == shortest([6240]) and two.route() == shortest([6200, 6240])
  for effort in [0, 1000] {
    expect one.route(effort) == shortest([6240]) and two.route(effort) == shortest([6200, 6240])
  }

  expect one.difficulty() == :at_most(1811)
}

type Few = Int where 0 <= it <= 2

test "two presses are found at no effort, among many that do the same" (
  style: Style,
  lamp_count: Count,
  count: Few,
  seed: Int,
) {
  var rng = random.new(seed)
  switches = wirings.wiring(style, lamp_count, 40, edit rng)
  lit = plain.after_presses(lamp_count, switches, [], wirings.numbers_below(40, count, edit rng))
  tries = List.filled_by(40 * 40, at => plain.without_pairs(40, [at / 40, at % 40]))
    + List.filled_by(40, switch => plain.without_pairs(40, [switch]))
  first = tries
      .filter(presses => plain.after_presses(lamp_count, switches, lit, presses).is_empty())
      .min_by(presses => (presses.size, presses[..]))
    else panic("it was made by presses")

  game = Board.new(lamp_count, switches).start(lit)
  expect game.route(0) == shortest(first)
}
