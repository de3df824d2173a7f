# Notes

## Rules that must always hold
1. Every puzzle that is dealt can be solved, and isn't solved already.
2. Wherever the player has wandered, following the hints ends with every lamp off. So does pressing any
   switch of the current route, again and again, and within the length first shown. Using the wand is
   wandering, so it may lengthen the way.
3. Every hint, verdict and answer of `solve` is the one that a plain, bit-by-bit elimination gives. That
   goes through the switches in order, and never presses one whose effect the earlier ones can produce.
   In particular, a position is called impossible only if it is, and always if it is.
4. A press flips the lamps that its switch is wired to, and no others.
5. A puzzle is never said to need more presses, or to be solvable in fewer, than is true. So no presses
   can beat an exact rating, a par or a route that's called shortest.
6. The wand changes no lamp but the one that it's pointed at, and if it's refused, it changes nothing.
7. All of this holds, without a wait that a player would notice, for several thousand lamps and
   switches, however lopsided or redundant the wiring is. That's for native builds at the default
   effort, and a deal by par, or its refusal, may take about a second.

## Other rules
- A position may list its lamps in any order, and one that's listed twice is just lit.
- A board may have no lamps or no switches, a switch that flips nothing, or a lamp that no switch
  flips. If no switch flips anything, there's no puzzle to deal.
- On a torus or a ring so narrow that a lamp is a neighbor from both sides, it's flipped once.
- Of the sets that show a position to be impossible, `stuck_lamps` is the first that's found by
  going through the lamps in order.
- When the effort doesn't cover the board, a search tries the lowest-numbered shortcuts. It accepts
  any effort, but never combines more than 62.
- No search is refused for being long, or gives up after a time. A native game can stop one by running
  it in `tasks.isolated`, with a limit on CPU time.
- A route is called shortest only if the rating is exact or it has three presses or fewer. Where a
  search that isn't exact only ties with the remembered way, the route keeps to that way.
- When the wand changes a lamp, the hints for that lamp alone are added to the remembered way, or struck
  off it. But if that brings back a position that the game has had since the last press, it goes back
  to the way that it had then, unless a route that was asked for since gives a shorter one.
- The presses that a game starts with may be in any order, and two presses of a switch cancel.
- The effort only decides whether a deal by par is refused, and not which puzzle it deals. Copies of a
  shortcut take no effort, but they do affect which puzzle a seed deals.
