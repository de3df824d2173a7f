# Reviews

## 2027-01-07, at cc0d1cf
**No bug was found.**

**What was tried,** from a separate program that imports the package:
- Some 3,000 random boards, of 0 to 1,300 lamps, with sizes on each side of 64, 512 and 1,024 and up to
  70 added redundant switches. Each got a mix of presses, uses of the wand, undos, routes and ratings
  at efforts from 0 up, and a deal by par. Every answer matched a separate elimination and a search of
  every combination, including ties, refusals and the remembered way. That was with AVX-512, without
  it, on one core, in a development build and in JavaScript.
- The same comparison of solutions, routes, ratings and the wand on four boards of 4,000 to 5,500 lamps.
- Seeds from the lowest Int to the highest, which give the same deals and tangles in all four builds.
- Times on 29 large boards, such as 100,000 lamps by 5,000 switches and 5,000 by 50,000. At the default
  effort, the slowest route took 55 ms, the wand 9 ms, and giving up on a par 0.6 s.
- Empty boards, numbers at the ends of their ranges, and odd input to the demo.

**For the owner to decide.** README.md gives each of these, but they could hurt a user.
1. **The wand is refused for most lamps of many boards.** On `grid(5, 5)`, lighting lamp 0 in a solved
   game fails with `Impossible`, though the ticket says that this starts play again. It can change 5 of
   that board's 25 lamps, 1 of `grid(9, 9)`'s 81, and none on `grid(4, 4)`, `torus(5, 5)` or
   `crosses(5, 5)`. Allowing it would break SPEC.md's promise about hints. It's NOTES.md's open question.
2. **A game that shows a route after every move can lose its short way home to the wand.** In the
   ticket's case 6, the route has 5 presses. Put out lamp 0, ask for a route, and light it again. The
   lamps are as they were, but the route now has 69 presses. The ticket only covers setting it straight
   back, yet README.md suggests asking for a route once for each move.
3. **A route can be hundreds of times too long on a handmade or restored position.** On `grid(79, 79)`,
   `start` with the lamps that switches 6170, 6200 and 6240 light. Three presses solve it, but the route
   has 2,061, and the rating is `:at_most(2061)`. Neither is called shortest, and `start_with` avoids
   the long route.
4. **Giving up on a par at a high effort is slow, and can't be stopped.** `grid(62, 62)` needs an effort
   of 24 to deal by par. Par 1,700 then takes 0.2 s, but par 1,900 is refused only after 12 s, and a
   maker can't tell beforehand which pars are in reach. Each further redundant switch doubles that.
