# Notes

## Open questions
- Setting a lamp back must leave a route no longer than "without the wand". Does that count the routes
  that were asked for in between, as if they'd been asked of the first position? It's taken not to. That
  only matters if one had more effort than any before or after, and it would take a second search.

## Rules that must always hold
1. Every puzzle that is dealt can be solved, and isn't solved already.
2. Wherever the player has wandered, following the hints ends with every lamp off.
3. Every hint, verdict and answer of `solve` is the one that a plain, bit-by-bit elimination gives.
   In particular, a position is called impossible only if it is, and always if it is.
4. A press flips the lamps that its switch is wired to, and no others.
5. A puzzle is never said to need more presses, or to be solvable in fewer, than is true.
6. Wherever the player has wandered, pressing any switch of the current route, again and again, turns
   the lamps off within the length first shown. Using the wand is wandering, so it may lengthen the way.
7. A route that's called shortest, and a par, can never be beaten by presses.
8. The wand changes no lamp but the one that it's pointed at.
9. A use of the wand that's refused changes nothing.
10. All of this holds, without a wait that a player would notice, for several thousand lamps and
    switches, however lopsided or redundant the wiring is. That's at the default effort, and a deal by
    par, or its refusal, may take about a second. That time, and the promise of no wait, are for native
    builds.

## Other rules
- The plain elimination is the textbook's: it goes through the switches in order, and never presses
  one whose effect the earlier switches can produce. Hints keep to that, however long the way is.
- A board is refused if a switch lists a lamp twice, since that could mean one flip or two.
- A hint is the lowest-numbered switch of the position's solution, so it depends only on which lamps
  are lit, and not on how the player got there.
- A position may list its lamps in any order, and one that's listed twice is just lit. One that isn't
  on the board is refused with `UnknownLamp`.
- A board may have no lamps or no switches, a switch that flips nothing, or a lamp that no switch
  flips. If no switch flips anything, there's no puzzle to deal.
- A seed deals the same puzzle, and makes the same tangle, on every machine and in every version of
  the package, so a game may save just the seed. That goes for a deal by par too, and its refusal.
- `deal` counts hints, and all puzzles that take the same number are equally likely.
- On a torus or a ring so narrow that a lamp is a neighbor from both sides, it's flipped once.
- Of the sets that show a position to be impossible, `stuck_lamps` is the first that's found by
  going through the lamps in order.
- When the effort doesn't cover the board, `difficulty` tries the lowest-numbered of the redundant
  switches that could help. It accepts any effort, but never combines more than 62.
- No search is refused for being long, and none can be stopped.
- A route is in ascending order, has no switch twice, and is never longer than the rating at its
  effort. Asking for one changes no hint or rating.
- Where the rating is exact, or two presses or fewer would do, the route is the shortest solution
  that's first in dictionary order. It's called shortest just when the rating is exact or it has
  three presses or fewer.
- A game remembers its last route, or else the solution that it began with, and each press adds its
  switch to that or strikes it off. The next route is never longer. A game begins with its hints,
  unless it was given presses or dealt by par.
- The wand is refused for an unknown lamp, even to put it out, or for leaving an impossible position.
  That refusal is the one that `start` gives for the position. Setting a lamp to what it already is
  always succeeds, and changes nothing.
- When the wand changes a lamp, the hints for that lamp alone are added to the remembered way, or struck
  off it. But if that brings back a position that the game has had since the last press, it goes back
  to the way that it had then, unless a route that was asked for since gives a shorter one.
- Starting with presses is refused for an unknown lamp, an unknown switch, an impossible position or
  presses that leave a lamp lit, in that order. Two presses of a switch cancel.
- A deal by par is refused for a par outside 1 to `max_presses()`, for an effort that doesn't
  cover the board, or because no puzzle was found, in that order. The last never happens on a
  board without redundant switches. Any puzzle of the par can come up, though not equally often.
- The effort only decides whether a deal by par is refused, and not which puzzle it deals. Copies of a
  switch that could help take no effort, but they do affect which puzzle a seed deals.
- Where a search that isn't exact only ties with the remembered way, the route keeps to that way.
