// Lamp puzzles on any board. Each switch flips some lamps, and the player has to turn them all off.
//
// Lamps and switches are numbered from 0. A position is a list of the lamps that are lit.

pub module

part calls/board        // Board: new, switch_count, lamps_of, solve, is_solvable and max_presses
part calls/starting     // Board: deal, deal_par, start and start_with
part calls/game         // Game: is_solved, is_lit, lit_lamps, press, hint, hints_left and set_lamp
part calls/searching    // Game: difficulty and route
part calls/refusals     // What those fail with
part calls/definitions  // The words that their claims use

import ./algebra/bits
import ./algebra/hints { Hints }
import ./algebra/near
import ./algebra/pars
import ./algebra/routes
import ./algebra/search { Search }
import ./algebra/shuffle
import ./algebra/solver { Solver, are_presses, ranks_add_up, ranks_flip }
import ./algebra/wires { Miswired, Wiring, can_turn_off, is_wirable, turns_off }
import ./way_home { WayHome, is_marked_way }
