import random
import ./helpers { LowEffort, Puzzle }
import ../boards
import ../lamps { Board }
import ../reference/plain
import ../reference/wirings { Style }

type Count = Int where 0 <= it <= 9

test "difficulty is the length of the shortest solution, or an honest limit on it" (
  style: Style,
  lamp_count: Count,
  switch_count: Count,
  any_effort: Size,
  seed: Int,
) {
  var rng = random.new(seed)
  puzzle = Puzzle.draw(style, lamp_count, switch_count, :about_half, edit rng)
  fewest = plain.fewest_presses(lamp_count, puzzle.switches, puzzle.lit)
    else panic("it was made by presses")
  game = puzzle.start()

  expect game.difficulty() == :exactly(fewest)

  // Every effort gets an answer, and one that covers all of the redundant switches gets the truth.
  redundant_count = switch_count - game.board.max_presses()
  for effort in List.filled_by(10, effort => Size(effort)) + [any_effort] {
    match game.difficulty(effort) {
      :exactly(presses) => expect presses == fewest
      :at_most(presses) => {
        expect fewest <= presses <= game.hints_left()
        expect effort < redundant_count
      }
    }
  }
}

type Larger = Int where 1 <= it <= 80

test "a limited search finds what a plain one does with the same shortcuts" (
  style: Style,
  lamp_count: Larger,
  switch_count: Larger,
  effort: LowEffort,
  seed: Int,
) {
  var rng = random.new(seed)
  puzzle = Puzzle.draw(style, lamp_count, switch_count, :any_share, edit rng)
  sums = plain.sums_of_earlier(lamp_count, puzzle.switches)
  shortcuts = plain.shortcuts(sums)
  is_tiny = sums.count(sum => sum is none) <= min(effort, 16)
  fewest = if is_tiny {
    solution_of = plain.all_shortest(lamp_count, puzzle.switches)
    (solution_of.get(puzzle.lit) else panic("it was made by presses")).size
  } else {
    plain.fewest_with(switch_count, puzzle.plain_solution(), shortcuts.first_items(effort))
  }

  is_exact = is_tiny or shortcuts.size <= effort or puzzle.lit.is_empty()
  expect puzzle.start().difficulty(effort)
    == if is_exact { :exactly(fewest) } else { :at_most(fewest) }
}

test "a redundant switch can be a shortcut that the hints don't take" {
  game = Board.new(3, [[0], [1], [2], [0, 1], [0, 1, 2]]).start([0, 1, 2])
  expect game.hints_left() == 3
  expect game.difficulty(0) == :at_most(3)
  expect game.difficulty(1) == :at_most(2)
  expect game.difficulty(2) == :exactly(1)
  expect game.difficulty(62) == :exactly(1)
}

test "a search combines 16 shortcuts, unless it's asked for more" {
  count = each(16, 17)
  expect Board.new(count + 1, wirings.fan(count)).start([0, 1]).difficulty()
    == if count == 16 { :exactly(1) } else { :at_most(1) }
}

// Only two of this ring's 99 switches are redundant.
test "a game can ask for all of its switches to be tried" {
  board = boards.ring(99)
  expect board.deal(6, 7).difficulty(board.switch_count()) == :exactly(6)
}

test "no puzzle on the classic board takes more than 15 presses" (seed: Int) {
  expect boards.grid(5, 5).deal(20, seed).difficulty() is :exactly(1..=15)
}
