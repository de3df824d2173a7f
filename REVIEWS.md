# Reviews

## 2027-01-07, at cc0d1cf
**No bug was found.**

**What was tried,** from a separate program that imports the package:
- Some 3,000 random boards, of 0 to 1,300 lamps, with sizes on each side of 64, 512 and 1,024 and up to
  70 added redundant switches. Each got a mix of presses, uses of the wand, undos, routes and ratings
  at efforts from 0 up, and a deal by par. Every answer matched a separate elimination and a search of
  every combination, including ties, refusals and the remembered way. That was with AVX-512, without
  it, on one core, in a development build and in JavaScript.
- The same comparison of solutions, routes, ratings and the wand on four boards of 4,000 to 5,500 lamps.
- Seeds from the lowest Int to the highest, which give the same deals and tangles in all four builds.
- Times on 29 large boards, such as 100,000 lamps by 5,000 switches and 5,000 by 50,000. At the default
  effort, the slowest route took 55 ms, the wand 9 ms, and giving up on a par 0.6 s.
- Empty boards, numbers at the ends of their ranges, and odd input to the demo.

**For the owner to decide.** README.md gives each of these, but they could hurt a user.
1. **The wand is refused for most lamps of many boards.** On `grid(5, 5)`, lighting lamp 0 in a solved
   game fails with `Impossible`, though the ticket says that this starts play again. It can change 5 of
   that board's 25 lamps, 1 of `grid(9, 9)`'s 81, and none on `grid(4, 4)`, `torus(5, 5)` or
   `crosses(5, 5)`. Allowing it would break SPEC.md's promise about hints. It's NOTES.md's open question.
2. **A game that shows a route after every move can lose its short way home to the wand.** In the
   ticket's case 6, the route has 5 presses. Put out lamp 0, ask for a route, and light it again. The
   lamps are as they were, but the route now has 69 presses. The ticket only covers setting it straight
   back, yet README.md suggests asking for a route once for each move.
3. **A route can be hundreds of times too long on a handmade or restored position.** On `grid(79, 79)`,
   `start` with the lamps that switches 6170, 6200 and 6240 light. Three presses solve it, but the route
   has 2,061, and the rating is `:at_most(2061)`. Neither is called shortest, and `start_with` avoids
   the long route.
4. **Giving up on a par at a high effort is slow, and can't be stopped.** `grid(62, 62)` needs an effort
   of 24 to deal by par. Par 1,700 then takes 0.2 s, but par 1,900 is refused only after 12 s, and a
   maker can't tell beforehand which pars are in reach. Each further redundant switch doubles that.

## 2027-01-07, at d9bcfdb
**No bug was found.** This review looked where the one above didn't.

**What was tried,** from separate programs that import the package:
- Some 3,700 regular boards: grids with king's, knight's and diagonal wiring, whole rows and columns,
  master switches, and several boards side by side, with switches copied, reversed or shuffled. Positions
  were built from known presses, and to make solutions tie. Some 56,000 routes and ratings at efforts of
  up to 18, with presses and the wand between them, and 5,000 deals by par, all agreed with a separate
  elimination and search.
- How high `deal_par` reaches on 18 boards. It deals every puzzle of every par of `grid(4, 4)`. `deal`
  is even on `grid(3, 3)`, whether seeds are consecutive, negative or differ only in their high bits.
- A released game that makes boards and plays them inside parallel loops and tasks, shares one board, and
  carries on after being stopped at a limit on time or memory. Also a level that's dealt at build time.
- WebAssembly and JavaScript, on boards of up to 6,241 lamps, which give the native answers.
- The demo, wandering and then following its hints, with 102 seeds, and piped into itself.

**For the owner to decide.** None breaks a promise, but they could hurt a user.
1. **A tiny board with many switches can take minutes to deal by par.** `tangle(10, 50, 3, 1)` has only
   1,024 positions. `deal_par(3, 1)` is refused for 35 shortcuts, and at an effort of 35 it takes 275 s.
   A rating at that effort takes 16 s. README.md warns of the doubling, which is as steep on any size of board.
2. **A copy of a redundant switch counts as one more that "could help",** though a copy of any other
   switch doesn't. List each switch of `grid(19, 19)` twice in a row, which makes no puzzle shorter.
   `deal_par(10, 1)` is then refused for 32 shortcuts, and at an effort of 32 takes 42 s, up from 1.5 ms.
   The position that the plain grid's switches 342, 344, …, 360 light goes from `:exactly(10)` to
   `:at_most(116)`, and its route from 10 presses to 116. README.md doesn't say which switches count.
3. **Another seed doesn't help with the hardest pars,** though README.md suggests one. `grid(19, 19)` has
   puzzles of par 160, since a separate search found one, and `difficulty` confirmed a harder one of 162.
   But seeds 1 to 2,000 all give `NoPuzzleFound` for 160. Par 150 was dealt by all of 100 seeds.
4. **In JavaScript, a player would notice the wait.** At the default effort, giving up on par 200 of
   `grid(19, 19)` takes 12 s, against 0.05 s natively and 0.3 s in WebAssembly. A route on 5,000 lamps
   takes 0.14 s. NOTES.md's rule 10 and README.md's times don't say that they leave JavaScript out.

**A long search can be stopped** in a native game, though NOTES.md and point 4 of the first review say
that it can't. Inside `tasks.isolated` with a CPU limit of 200 ms, both that deal on `grid(62, 62)` and a
route on `grid(39, 39)` at an effort of 32 stopped on time.
