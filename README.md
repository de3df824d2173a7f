# lamps

This package gives a game written in Stet its lamp puzzles, in the style of Lights Out. Each switch
flips some lamps, and the player has to turn them all off.

You say which switches flip which lamps. The package then deals puzzles that can be solved, checks the
ones that you make by hand, and guides a player home from wherever they have wandered. It handles
boards of several thousand lamps and switches.

## A first game
Add the package to your project with `stet add PATH/TO/THIS/FOLDER games/lamps`.

A *board* holds the wiring, with its lamps and switches numbered from 0. A *game* is one puzzle being
played on a board. Its *position* is the list of lamps that are lit, and it's *home* when none are. A
*solution* is any list of presses that gets home, in whatever order they're made.

```stet
import games/lamps { Board }
import games/lamps/boards

fn main() {
  // Make the classic board, and deal a puzzle that needs three presses. The seed picks the puzzle.
  board = boards.grid(5, 5)
  var game = board.deal_par(par: 3, seed: 7)
  Console.print("The lit lamps are {game.lit_lamps()}.")

  // The player presses a wrong switch, and is then guided home.
  game.press(12)
  while game.route().switches.first() is some(switch) {
    Console.print("Press switch {switch}.")
    game.press(switch)
  }

  // A board of your own has a number of lamps, and a list of those that each switch flips.
  own = Board.new(3, [[0, 1], [1, 2]])
  presses = own.solve([0, 2]) else panic("it can't be solved")
  Console.print("Switches {presses} turn off lamps 0 and 2.")
  if not own.is_solvable([1]) { Console.print("Nothing turns off lamp 1 alone.") }
}
```

That program prints this:

```text
The lit lamps are [2, 6, 7, 8, 17, 18, 20, 21].
Press switch 7.
Press switch 12.
Press switch 17.
Press switch 21.
Switches [0, 1] turn off lamps 0 and 2.
Nothing turns off lamp 1 alone.
```

Making a board does the heavy work, so keep it for many puzzles. To play in a terminal, build the demo
with `stet build demo/main.stet -o tmp/demo`, and run `tmp/demo`.

## Hints or routes?
A switch is *redundant* if lower-numbered switches can do what it does between them. The classic board
has two such switches. Players can press them like any other, and they often make a solution shorter.

The *hints* are the one solution that presses no redundant switch, and `game.hint()` gives the lowest
of them. They cost almost nothing, and they depend only on which lamps are lit. But they can go a long
way round: one press from home on `grid(79, 79)`, 1,811 hints may be left.

A *route* is a short solution that may press any switch, and `game.route()` searches for one. That
takes a few milliseconds on a large board, so ask once for each move. The game remembers its route, so
pressing any switch of it makes the next one shorter, and a wrong press adds one at most.

Use routes to guide a player on any board that has redundant switches. Use hints if you need one every
frame, or the same advice however the player reached a position. On a board without redundant switches,
they're the same presses.

## `deal` or `deal_par`?
`board.deal(presses, seed)` deals a puzzle that takes exactly that many hints. It's quick on every
board, and it succeeds for any number from 1 to `board.max_presses()`, which is how many switches aren't
redundant. But the puzzle may be far easier than its number. On the classic board, a deal of 23 can be
solved in 9.

A puzzle's *par* is the length of its shortest solution, and `board.deal_par(par, seed)` deals a puzzle
of exactly that par. It has to search, so it can be refused if the board has many redundant switches,
or if the par is among the board's hardest.

Use `deal_par` for a level that shows how few presses solve it. Use `deal` if any solvable puzzle will
do, or if your board is too redundant to deal by par.

A seed gives the same puzzle or refusal on every machine and in every version of the package, so a game
may save just the seed. The same goes for the wiring of a random sample board.

## What you can rely on
Stet's compiler has proved these things for every board and position:
- Every puzzle that's dealt can be solved, and a position is called impossible just when it is.
- Following the hints or the routes always ends with the lamps off. On some small boards, that a route
  gets home is checked on every call.
- No presses can beat a route that's called shortest. A dealt par is checked by that search on every
  call.

Other things are only tested. The chief ones are the answers of `difficulty`, whether `deal_par` finds
a puzzle, which puzzle a seed deals, that a search never panics, and speed.
[The full list](#whats-proved-and-whats-only-tested) comes after the fine print.

## Calls
| Call | What it does |
|-|-|
| `Board.new(lamp_count, switches)` | It makes a board, whose copies are cheap. It fails if a switch lists a lamp that isn't there, or lists one twice. |
| `board.lamp_count`, `board.switch_count()`, `board.lamps_of(switch)`, `board.max_presses()` | These describe the board. A game has its own as `game.board`. |
| `board.deal(presses, seed)` | It returns a game that takes exactly that many hints. All such puzzles are equally likely. |
| `board.deal_par(par, seed)` | It returns a game of that par. Any such puzzle can come up, though not equally often. |
| `board.start(lit)` | It returns a game from a handmade or saved position. If that can't be solved, it fails with `Impossible`, whose `stuck_lamps` can never all be off. |
| `board.start_with(lit, presses)` | It does the same, and the game remembers those presses as its way home. It fails with the first of `UnknownLamp`, `UnknownSwitch`, `Impossible` and `NotASolution` that applies. |
| `board.solve(lit)` | It returns all of a position's hints, or none if the position is impossible. |
| `board.is_solvable(lit)` | It gives just the verdict. |
| `game.is_lit(lamp)`, `game.lit_lamps()`, `game.is_solved()` | These show the position. To save a game, save `lit_lamps()`, and `route().switches` too if you'll restore it by `start_with`. |
| `game.press(switch)` | It presses any switch. Pressing that again undoes it. |
| `game.hint()`, `game.hints_left()` | These give the next switch to press, or none once the lamps are off, and how many hints remain. |
| `game.route()` | It gives `switches`, in ascending order, and `is_shortest`, which is true if it's known that they can't be beaten. The game remembers the route, so it has to be a `var`. |
| `game.difficulty()` | It gives the position's *rating*, which is the fewest presses that solve it, as `:exactly(n)` or `:at_most(n)`. |
| `game.set_lamp(lamp, lit)` | This is the *wand*, which lights one lamp or puts it out without a press. It fails with `UnknownLamp`, or with `Impossible` if the game could then no longer be solved. |

The module `boards` has some samples. They are `grid(width, height)`, `torus(width, height)`,
`ring(size)`, `crosses(width, height)`, where a switch flips its row and column, and the random
`tangle(lamp_count, switch_count, lamps_per_switch, seed)`.

## The fine print
### Shortcuts and effort
A *shortcut* is a redundant switch that could save a press. Every redundant switch is one, unless it
flips no lamps, or flips just the same lamps as a lower-numbered switch. So a copy of a switch isn't a
shortcut, and a board has `board.switch_count() - board.max_presses()` at most.

`difficulty`, `route` and `deal_par` search by trying every combination of some shortcuts. Each takes an
*effort* as its last argument, which is how many it may combine, and the default is 16. Each shortcut
that's combined doubles the time. A rating with 32 takes seconds, with 40 minutes and with 50 days, so
pass a large effort only if the board has few shortcuts.

An effort *covers* a board that has no more shortcuts than that, up to a limit of 62. The rating is
then exact. Otherwise it's `:at_most`, and the truth may be far lower.

A board is *tiny* if its `max_presses()` is no more than 16. An effort of at least that `max_presses()`
covers it, however many shortcuts it has. So at the default effort, a board of up to 16 lamps is always
rated exactly, has shortest routes, and is never refused a par for having too many shortcuts.

### How short a route is
A route is never longer than the rating at the same effort. If that's exact, or two presses would do,
the route is the shortest solution that's first in dictionary order. A route of three presses or fewer
is always known to be shortest.

Any other route may be far from the shortest, but it's never longer than the *way home* that the game
remembers. That's its last route, with each press since then added or struck off. Before its first
route, a game remembers the presses that it was started with, a shortest solution if it was dealt by
par, or else its hints.

### When a par is refused
`deal_par` fails with the first of these that applies:
1. It gives `NoSuchPuzzle` if the par isn't from 1 to `max_presses()`.
2. It gives `TooManyShortcuts`, with the board's number of `shortcuts`, if the effort doesn't cover the
   board.
3. It gives `NoPuzzleFound` if 1,024 tries didn't find a puzzle. The board may have none, as the classic
   one has none above 15. This never happens on a board without redundant switches.

After `NoPuzzleFound`, try a lower par, since a board's hardest pars may be out of reach of any seed that
you try. `grid(19, 19)` has puzzles of par 160, but of 100 seeds, all deal par 150, one deals 154, and
none deals 156 or 160.

### The wand
On many boards, some lamps can't be changed alone without leaving a position that no presses solve, so
`set_lamp` refuses and changes nothing. On the classic board it can only change lamps 6, 8, 12, 16 and
18, and on `ring(6)` it can change none. That depends on the board and not on the position, so
`board.is_solvable([lamp])` tells you which lamps to offer. Charge the player only if the call succeeds.

Setting a lamp to what it already is succeeds and changes nothing, even if the wand couldn't change it.
When a lamp does change, hints, routes and ratings go on from the new position, and the way home may be
much longer. A par is for the puzzle as it was dealt.

Setting a lamp and straight away setting it back leaves the same lamps, hints and route. You can also
show routes, hints and ratings in between. The route is then no longer than it would have been without
the wand, which means without the routes in between too. That goes for several lamps as well, set back
in any order. **A press in between ends that promise,** so keep a copy of the game to undo past one.

### Speed
**Every time on this page is for a native build, and so is the promise that a player notices no wait.**
The times are also for an optimized build, and for the default effort unless another is given. A
development build is over ten times slower.

Each switch has an equation, packed a bit to a lamp. `Board.new` runs Gaussian elimination on them in
place, 64 lamps at a time, exclusive-oring 512 bits at once with vector instructions. It uses every core
on a large board, and `STET_CORES` limits that. Nothing else uses threads. After that, a press updates
the hints from one row at most, and a hint needs no search.

These times are from bench/main.stet, on four cores of a Xeon with AVX-512.

| Lamps x switches | `Board.new` | `deal` | `solve` | `difficulty` | A press and a hint |
|-|-:|-:|-:|-:|-:|
| 25 x 25, a grid | 0.007 ms | under 0.001 ms | under 0.001 ms | under 0.001 ms | 0.01 µs |
| 5,041 x 5,041, a grid | 1.4 ms | 0.03 ms | 0.02 ms | 0.02 ms | 0.02 µs |
| 5,000 x 5,000, dense | 6 ms | 0.05 ms | 0.09 ms | under 0.001 ms | 0.01 µs |
| 5,000 x 5,000, dense, half redundant | 6 ms | 0.02 ms | 0.02 ms | 0.03 ms | 0.02 µs |
| 100 x 10,000, dense | 1.3 ms | 0.001 ms | 0.001 ms | 0.03 ms | 0.01 µs |
| 10,000 x 10,000, dense | 33 ms | 0.4 ms | 0.4 ms | under 0.001 ms | 0.06 µs |
| 16 x 5,000, dense | 25 ms | under 0.001 ms | under 0.001 ms | under 0.001 ms | 0.01 µs |

A route takes 2 to 5 ms with 5,000 lamps and switches, and 10 to 15 ms with 10,000. `deal_par` usually
takes little longer. At those two sizes, giving up on a par takes some 0.2 s and 0.4 s on a dense board,
and 0.5 s and 1 s on the slowest that was tried.

At a high effort, an exact route or a deal by par is slower than `difficulty`, since it visits every
solution. On `grid(39, 39)`, which needs an effort of 32, each takes about 40 s. Giving up takes as long
as a few thousand ratings.

If a tiny board has more shortcuts than its `max_presses()`, `Board.new` also makes a table of how far
each position is from home. With 16 lamps and 5,000 switches, a route then takes 0.5 ms, and a deal by
par or its refusal takes under 20 ms.

The wand takes about as long as `solve`, or a few times that when it's refused as impossible or has two
ways home to compare. That's about 0.2 ms at most with 5,000 lamps and switches.

bench/levels.stet is a whole game, which loads five boards of about that size, plays 20 puzzles on each
and checks 200 positions. That takes 25 to 35 ms. It's about 50 ms on one core, and 45 ms with only AVX2.

Built as a script for the web, the package is often 40 to 250 times slower. Giving up on par 200 of
`grid(19, 19)` takes 0.05 s natively, and about 10 s as a script, which is some 200 times as long. In a
script, a route on 5,000 lamps takes 0.1 s, and making a dense board of that size takes 1.5 s. Making one
of 16 lamps and 5,000 switches takes 2 s.

### Memory
A board keeps up to about two bits for each pair of a lamp and a switch, which is some 7 MB at 5,000
of each, or half that if no switch flips more than six lamps. Each redundant switch adds a bit for
every one that isn't, and a tiny board's table takes up to about 1 MB. A program that loads large boards
one after another peaks some 15 MB higher for it, since freed memory is kept for reuse.

On a board with redundant switches, a game keeps a bit for each lamp and each switch, for every position
that the wand has left. The next press frees them.

## What's proved, and what's only tested
**These things are proved,** for every board and position, and for the tuned code itself:
- `Board.new` accepts exactly the wiring whose lamps exist and aren't repeated, and keeps it as given.
  A mistake that it reports is really there.
- `solve`, `is_solvable` and `start` each call a position impossible just when no presses turn its
  lamps off. They refuse it with `UnknownLamp` just when it has a lamp that isn't on the board. Of the
  `stuck_lamps` that `start` reports, an odd number are lit, and every switch flips an even number.
- The presses that `solve` returns turn the lamps off. They're in order, none is of a redundant
  switch, and no other solution is like that. A hint is the first of them, however the player got
  there.
- From any game, following the hints ends with every lamp off, after just `hints_left()` presses.
- `is_solved` is true, `hint` is none and `hints_left` is 0 just when the lamps are off. `is_lit` and
  `lit_lamps` show the same lamps, and a game that's started from a position has just those lit.
- A press flips its switch's lamps and no others. It's refused only if there's no such switch, and
  then nothing changes.
- The wand sets its lamp, and changes no other lamp, nor the board. What's proved here of any game
  still holds afterward. If it's refused, or the lamp was already so, nothing changes at all.
- The wand fails with `UnknownLamp` just when its lamp isn't on the board. It fails with `Impossible`
  just when the lamp has to change, and no presses flip that lamp alone. The `stuck_lamps` then include
  that lamp, and every switch flips an even number of them.
- If the wand sets a lamp, it can set it straight back, and the game then has the lamps, the hints and
  the way home that it had.
- If any uses of the wand, with any routes between them, leave the lamps as they were, the next route
  is no longer than the way that the game remembered at first.
- `deal` succeeds for just the lengths from 1 to `max_presses()`, which is the number of switches that
  aren't redundant. Its puzzle isn't solved already, and takes exactly that many hints.
- A route turns the lamps off, is in ascending order and has no switch twice. Asking for one changes
  nothing but the way that the game remembers, and a count of how often that has been replaced. That a
  route from a tiny board's table reaches home is checked on every call, and one that didn't would be a
  panic.
- A route that's called shortest can't be beaten. If one or two presses solve the position, the route
  is a shortest one. Any route of three presses or fewer is called shortest.
- A route is no longer than the way that the game remembers, and then becomes that way. A press adds
  its switch to the way, or strikes it off. `deal` and `start` begin with the hints.
- From any game, pressing any switch of the current route, again and again and at any efforts, turns
  the lamps off within the length first shown.
- `start_with` accepts just the presses that turn the lamps off, and remembers them. Its refusals come
  in the order above.
- A puzzle that's dealt by par can't be solved in fewer presses, and its game remembers a solution of
  just that many. This is checked on every call, by the proved search for a route, and a puzzle that
  failed would be a panic. `NoSuchPuzzle` is for just the pars outside 1 to `max_presses()`.
- The numbers in an `UnknownLamp`, an `UnknownSwitch` or a `NoSuchPuzzle` are the right ones.
- Once you have a board, every call but `difficulty` comes to an end, though at a high effort that may
  take days.
- No call on a board or a game panics, unless you give `is_lit` or `lamps_of` a number that's off the
  board. This isn't proved of `difficulty`, `route` or `deal_par`.

**The proofs have limits.** That `Board.new`, the sample boards and `difficulty` return at all is only
tested, and so is that `route` and `deal_par` don't panic. Their indexes are checked at run time where
they aren't proved. They panic if you give them a negative count, size or effort, or give `tangle` more
lamps per switch than there are lamps. The proofs assume that memory doesn't run out, that Stet's `std`
and `random` keep their claims, and that work on several cores has a plain loop's result.

**These things are only tested:**
- All of `difficulty`. It agrees with trying every set of switches, on boards of up to nine, and with a
  plain search of the same redundant switches on boards of up to 1,600. On boards of up to 8 lamps and
  90 switches, every position's rating and route are compared with a plain search of all positions.
- That copies of a switch change no rating, route or refusal for too many shortcuts, on boards of up
  to 40 lamps, and which boards an effort covers.
- That a route is no longer than the rating, that it's called shortest wherever the rating is exact,
  and which of several shortest solutions it is. It's compared with trying every set of switches, on
  boards of up to ten, and with plain searches on larger ones.
- That `deal_par` finds a puzzle at all, which one it is, and when it gives `TooManyShortcuts` or
  `NoPuzzleFound`, and with what number. Boards of up to seven switches deal every par that they have,
  and deals and refusals are compared with literal numbers and a plain version. That any puzzle can
  come up is tested on two pars of small grids.
- That the wand's `Impossible` is the one that `start` gives for the position that it would have left,
  and which way home a game remembers once a lamp has changed. They're compared with plain versions,
  on boards of up to 80 lamps and switches.
- That the bit-by-bit elimination in reference/plain.stet gives the same solutions, hints and
  verdicts. Nothing is proved about that code. They're compared on dense, sparse, lopsided and
  redundant boards, of up to 5,000 lamps and 6,000 switches, and solutions are also compared for every
  position of every board with three lamps and four switches.
- Which puzzle a seed deals, and which `tangle` it makes. The tests hold some as literal numbers, and
  compare deals with a plain version. That puzzles are equally likely is tested only in that seeds
  reach every two-press puzzle of a small board.
- That `stuck_lamps` has only lamps of the board, and which set it is when several would do. It's the
  one that a plain version finds.
- The sample boards' wiring, the order of `lamps_of`, which of several mistakes is reported, and the
  words of a refusal.
- That a limit on a task's time stops a route or a deal by par.
- Speed. test/speed.stet only catches a call that has become some fifty times slower, or worse.

## Where things are
| Path | What's there |
|-|-|
| lamps.stet, calls/ | This is the module that games import. lamps.stet says which file in calls/ has each call, and each call has its claims. |
| boards.stet | These are the sample boards. |
| way_home.stet | This is the way home that a game remembers, through presses, routes and the wand. |
| proved.stet | These are the claims that take several calls to state. |
| algebra/ | This has the elimination and the searches. solver.stet answers for a board, shortcuts.stet says which switches are shortcuts, and search.stet says which search an effort gets. |
| algebra/proofs/, proofs/found/ | The first has lemmas, and the second has proofs that the prover saved. |
| tests/ | These test the public calls, with a file for each topic, and `stet test` runs them. A module's own small tests are beside it, as in lamps.tests. |
| test/ | These are scripts, which `stet test --scripts` runs. They try the built package on large boards, time it, and run the example above. |
| reference/ | This has the plain versions that tests compare with, which share no code with the package, and random wirings. |
| support/ | This has the helpers that scripts, benchmarks and tests share. |
| bench/, demo/ | These are the benchmarks and the terminal game. |

To follow the proof, begin with algebra/model.stet, which describes the equations as a plain table of
Bools. Beside it, plan.stet shows that a step of the elimination keeps that table sound, and answers.stet
shows what a finished one says about a position. The rest of algebra/ is proved to hold just that table's
bits. In algebra/proofs/, redundant.stet and routes.stet show why a shortest route can't be beaten, and
distances.stet and addresses.stet do the same for a tiny board. None of the proof is compiled. A first
`stet prove` takes a few minutes.
