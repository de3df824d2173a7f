# Notes

## Open questions
- **Which solution is "the" answer when switches are redundant?** SPEC.md asks for an exact match
  with a plain elimination, which has a choice to make. We take the textbook one: go through the
  switches in order, and never press one whose effect the earlier switches can produce.
- **What if a switch lists a lamp twice?** It could mean one flip or two, and a wrong guess would
  give wrong hints, so the board is refused.
- **Is a loose `:at_most` good enough?** One press of `grid(79, 79)`'s last switch makes a position
  that `difficulty` rates `:at_most(1811)`. That's true, but no use for ranking levels. Also trying
  each of the other redundant switches by itself would tighten it, but would change today's ratings.
- **Should `deal`'s `presses` be the fewest that solve the puzzle?** It counts hints, and
  `crosses(5, 5)` dealt with 17 can be solved in 3. Dealing by the fewest would need a search, and
  would change what saved seeds deal.
- **Should hints lead a player back the short way?** On `ring(9000)`, one press of the last switch
  adds up to 5,999 hints. SPEC.md allows that, and shorter hints wouldn't match the plain elimination.
- **Should a search that would take days be refused?** `difficulty` tries as many redundant switches
  as it's asked to, and can't be stopped. Any limit would be one that we made up.

## Rules that must always hold
1. Every puzzle that is dealt can be solved, and isn't solved already.
2. Wherever the player has wandered, following the hints ends with every lamp off.
3. Every answer is the one that a plain, bit-by-bit elimination gives. In particular, a position is
   called impossible only if it is, and always if it is.
4. A press flips the lamps that its switch is wired to, and no others.
5. A puzzle is never said to need more presses, or to be solvable in fewer, than is true.
6. All of this holds, without a wait that a player would notice, for several thousand lamps and
   switches, however lopsided or redundant the wiring is.

## Other rules
- A hint is the lowest-numbered switch of the position's solution, so it depends only on which lamps
  are lit, and not on how the player got there.
- A position may list its lamps in any order, and one that's listed twice is just lit. One that isn't
  on the board is refused with `UnknownLamp`.
- A board may have no lamps or no switches, a switch that flips nothing, or a lamp that no switch
  flips. If no switch flips anything, there's no puzzle to deal.
- A seed deals the same puzzle, and makes the same tangle, in every version of the package, so a game
  may save just the seed.
- All puzzles that take the same number of hints are equally likely to be dealt.
- On a torus or a ring so narrow that a lamp is a neighbor from both sides, it's flipped once.
- Of the sets that show a position to be impossible, `stuck_lamps` is the first that's found by
  going through the lamps in order.
- When `difficulty` can't try all of the redundant switches that could help, it tries the
  lowest-numbered. It accepts any effort, but never combines more than 62.
