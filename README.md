# lamps

Solvable lamp puzzles, in the style of Lights Out, for games written in Stet. Each switch flips some
lamps, and the player has to turn them all off. You say which switches touch which lamps, and the
package deals puzzles, checks handmade positions and gives hints, on boards of thousands of lamps.

## Start here
Add it to your project with `stet add PATH/TO/THIS/FOLDER games/lamps`, and then:

```stet
import games/lamps { Board }
import games/lamps/boards

fn main() {
  // Deal a puzzle on the classic board, make a wrong move, and follow the hints home.
  var game = boards.grid(5, 5).deal(presses: 6, seed: 7)
  game.press(12)
  while game.hint() is some(switch) {
    Console.print("press {switch}")
    game.press(switch)
  }

  // A board of your own has a number of lamps, and the lamps that each switch flips.
  board = Board.new(3, [[0, 1], [1, 2]])
  Console.print("{board.solve([0, 2]) else panic("impossible")}")  // [0, 1]
  Console.print("{board.is_solvable([1])}")  // false
}
```

To play in a terminal, build the demo with `stet build demo/main.stet -o tmp/demo`, and run `tmp/demo`.

## Calls
Lamps and switches are numbered from 0, and a position is a list of the lamps that are lit.

| Call | What it does |
|-|-|
| `Board.new(lamp_count, switches)` | Makes a board, and does all of its elimination. Keep it for many puzzles: copies are cheap. It fails if a switch lists a lamp that isn't there, or lists one twice. |
| `board.deal(presses, seed)` | Returns a game that takes exactly that many hints, from 1 to `board.max_presses()`. A seed always deals the same puzzle. |
| `board.start(lit)` | Returns a game from a handmade or saved position. If that can't be solved, it fails with `Impossible`, whose `stuck_lamps` can never all be off. |
| `board.solve(lit)` | Returns the switches to press, in any order, or none if that's impossible. |
| `board.is_solvable(lit)` | Gives just the verdict. |
| `board.lamp_count`, `board.switch_count()`, `board.lamps_of(switch)` | Describe the board. A game has its own as `game.board`. |
| `game.press(switch)` | Presses any switch. Pressing it again undoes that. |
| `game.hint()`, `game.hints_left()` | Give the next switch to press, or none once the lamps are off, and how many hints remain. |
| `game.is_lit(lamp)`, `game.lit_lamps()`, `game.is_solved()` | Show the position. To save a game, save `lit_lamps()`. |
| `game.difficulty()` | Gives the fewest presses that solve the position, as `:exactly(n)` or `:at_most(n)`. |

`boards` has samples: `grid(width, height)`, `torus(width, height)`, `ring(size)`,
`crosses(width, height)`, where a switch flips its row and column, and the random
`tangle(lamp_count, switch_count, lamps_per_switch, seed)`.

**Redundant switches.** A switch is redundant if lower-numbered ones can do what it does. Players can
press it, but hints never do, so the hints may be far longer than the shortest solution, and a dealt
puzzle far easier than its `presses`. On the classic board, a deal of 23 can be solved in 9.

**Difficulty.** `difficulty` finds the shortest solution by trying every combination of up to 16
redundant switches, or as many as you pass it. If the board has more that could help, the answer is
`:at_most`, and the truth may be far lower. Each one that could help doubles the time: 32 take
seconds, 40 take minutes and 50 take days. So pass a large number only if the board has few, which
`board.switch_count() - board.max_presses()` tells you.

## Speed
Each switch has an equation, packed a bit to a lamp. `Board.new` runs Gaussian elimination on them
in place, 64 lamps at a time, exclusive-oring 512 bits at a step with vector instructions (algebra/).
It uses every core on a large board, and `STET_CORES` limits that. Nothing else uses threads. After
that, a press updates the solution from one row at most, and a hint needs no search.

These times are from bench/main.stet, on four cores of a Xeon with AVX-512.

| Lamps x switches | `Board.new` | `deal` | `solve` | `difficulty` | A press and a hint |
|-|-:|-:|-:|-:|-:|
| 25 x 25, a grid | 0.007 ms | under 0.001 ms | under 0.001 ms | under 0.001 ms | 0.01 µs |
| 5,041 x 5,041, a grid | 1.4 ms | 0.03 ms | 0.02 ms | 0.02 ms | 0.02 µs |
| 5,000 x 5,000, dense | 6 ms | 0.05 ms | 0.09 ms | under 0.001 ms | 0.01 µs |
| 5,000 x 5,000, dense, half redundant | 6 ms | 0.02 ms | 0.02 ms | 0.03 ms | 0.02 µs |
| 100 x 10,000, dense | 1.3 ms | 0.001 ms | 0.001 ms | 0.03 ms | 0.01 µs |
| 10,000 x 10,000, dense | 33 ms | 0.4 ms | 0.4 ms | under 0.001 ms | 0.06 µs |

bench/levels.stet is a whole game, which loads five such levels, plays 20 puzzles on each and checks
200 positions. That takes 25 to 35 ms. It's about 50 ms on one core, and 45 ms with only AVX2.

A board keeps up to about two bits for each pair of a lamp and a switch, which is some 7 MB at 5,000
of each, or half that if no switch flips more than six lamps. Each redundant switch adds a bit for
every one that isn't. A program that loads such boards one after another peaks some 15 MB higher for
it, since freed memory is kept for reuse.

## What's proved, and what's only tested
**Proved,** for every board and position, and for the tuned code itself:
- `Board.new` accepts exactly the wiring whose lamps exist and aren't repeated, and keeps it as given.
  A mistake that it reports is really there.
- `solve`, `is_solvable` and `start` each call a position impossible just when no presses turn its
  lamps off. An odd number of the `stuck_lamps` are then lit, and every switch flips an even number.
  They refuse a position with `UnknownLamp` just when it has a lamp that isn't on the board.
- The presses that `solve` returns turn the lamps off. They're in order, none is of a redundant
  switch, and no other solution is like that. A hint is the first of them, however the player got
  there.
- From any game, following the hints ends with every lamp off, after just `hints_left()` presses.
- `is_solved` is true, `hint` is none and `hints_left` is 0 just when the lamps are off. `is_lit` and
  `lit_lamps` show the same lamps, and a game that's started from a position has just those lit.
- A press flips its switch's lamps and no others. It's refused only if there's no such switch, and
  then nothing changes.
- `deal` succeeds for just the lengths from 1 to `max_presses()`, which is the number of switches that
  aren't redundant. Its puzzle isn't solved already, and takes exactly that many hints.
- The numbers in an `UnknownLamp`, an `UnknownSwitch` or a `NoSuchPuzzle` are the right ones.
- Once you have a board, every call but `difficulty` comes to an end, and doesn't panic unless you give
  `is_lit` or `lamps_of` a number that's off the board.

**Where the proofs stop.** That `Board.new`, the sample boards and `difficulty` return at all is only
tested, and their indexes are checked at run time where they aren't proved. They panic if you give them
a negative count, size or effort, or give `tangle` more lamps per switch than there are lamps. The
proofs assume that memory doesn't run out, that Stet's `std` and `random` keep their claims, and that
work on several cores has a plain loop's result.

**Only tested:**
- All of `difficulty`. It agrees with trying every set of switches, on boards of up to nine, and with a
  plain search of the same redundant switches on boards of up to 1,600.
- That the bit-by-bit elimination in reference/plain.stet gives the same solutions, hints and
  verdicts. Nothing is proved about that code. They're compared on dense, sparse, lopsided and
  redundant boards, of up to 5,000 lamps and 6,000 switches, and solutions are also compared for every
  position of every board with three lamps and four switches.
- Which puzzle a seed deals, and which `tangle` it makes. The tests hold some as literal numbers, and
  compare deals with a plain version. That puzzles are equally likely is tested only in that seeds
  reach every two-press puzzle of a small board.
- That `stuck_lamps` has only lamps of the board, and which set it is when several would do. It's the
  one that a plain version finds.
- The sample boards' wiring, the order of `lamps_of`, which of several mistakes is reported, and the
  words of a refusal.
- Speed. test/speed.stet only catches a call that has become some fifty times slower, or worse.

**How the proof goes.** The claims are on the calls in lamps.stet, and in proved.stet. Behind them,
algebra/model.stet describes the equations as a plain table of Bools, plan.stet shows that a step of
the elimination keeps that table sound, and answers.stet shows what a finished one says about a
position. The rest of algebra/ is proved to hold just that table's bits, with its lemmas in
algebra/proofs/. None of this is compiled. A first `stet prove` takes a few minutes.
