// The slow and obvious versions that the tests compare the package with. They work one Bool at a
// time, and share no code with it.

import random

// Returns the lamps that are lit after some presses, in ascending order.
pub fn after_presses(
  lamp_count: Size,
  switches: [List<Int>],
  lit: [Int],
  presses: [Int],
) -> List<Int> {
  var is_lit = List.filled(lamp_count, false)
  for lamp in lit { is_lit[lamp] = true }
  for switch in presses {
    for lamp in switches[switch] { is_lit[lamp] = not is_lit[lamp] }
  }

  true_places(is_lit)
}

// Returns the lamps that are lit once one of them has been set, in ascending order.
pub fn with_lamp(lamp_count: Size, lit: [Int], lamp: Int, is_lit: Bool) -> List<Int> {
  true_places(List.filled_by(lamp_count, each => if each == lamp { is_lit } else { lit.has(each) }))
}

// Returns the switches that turn every lamp off, in ascending order, or none if no presses do.
//
// This is the textbook's Gaussian elimination. Each lamp has an equation, with a column for each
// switch and a last one that says whether it's lit. A switch whose column has no pivot isn't
// pressed.
pub fn solve(lamp_count: Size, switches: [List<Int>], lit: [Int]) -> List<Int>? {
  last = switches.size
  var equations = List.filled(lamp_count, List.filled(last + 1, false))
  for switch, lamps in switches {
    for lamp in lamps { equations[lamp][switch] = true }
  }

  for lamp in lit { equations[lamp][last] = true }

  var pivot_columns = List<Int>()
  for column in 0..last {
    top = pivot_columns.size
    offset = equations[top..].find_where(equation => equation[column]) else continue
    equations.swap(top, top + offset)
    pivot = copy equations[top]
    for edit equation in equations[top + 1..] {
      if equation[column] { subtract(edit equation[column..], pivot[column..]) }
    }

    pivot_columns.push(column)
  }

  // The equations that are left have no switches in them, so they had better ask for no flip.
  if equations[pivot_columns.size..].any(equation => equation[last]) { return none }

  var is_pressed = List.filled(last, false)
  for row, column in reverse pivot_columns {
    var is_needed = equations[row][last]
    for later in column + 1..last {
      if equations[row][later] and is_pressed[later] { is_needed = not is_needed }
    }

    is_pressed[column] = is_needed
  }

  true_places(is_pressed)
}

fn subtract(edit equation: [Bool], other: [Bool]) {
  require equation.size == other.size

  for at in 0..equation.size { equation[at] = equation[at] != other[at] }
}

// Says whether an odd number of the stuck lamps are lit, while each switch flips an even number.
pub fn shows_impossible(stuck_lamps: [Int], switches: [List<Int>], lit: [Int]) -> Bool {
  stuck = Set.of(stuck_lamps)
  Set.of(lit).count(lamp => stuck.has(lamp)) % 2 == 1
    and switches.all(lamps => lamps.count(lamp => stuck.has(lamp)) % 2 == 0)
}

// Returns the length of the shortest solution, by trying every set of switches.
pub fn fewest_presses(lamp_count: Size, switches: [List<Int>], lit: [Int]) -> Int? {
  var lengths = List<Int>()
  for choice in 0..1 << switches.size {
    presses = members_of(choice, switches.size)
    if after_presses(lamp_count, switches, lit, presses).is_empty() { lengths.push(presses.size) }
  }

  lengths.min()
}

// Returns the shortest solution that's first in dictionary order, by trying every set of switches.
pub fn shortest(lamp_count: Size, switches: [List<Int>], lit: [Int]) -> List<Int>? {
  List
    .filled_by(1 << switches.size, choice => members_of(choice, switches.size))
    .filter(presses => after_presses(lamp_count, switches, lit, presses).is_empty())
    .min_by(presses => (presses.size, presses[..]))
}

// Returns the same for every position that can be solved, by going outward from the lamps being off
// a press at a time. Each round meets its solutions in dictionary order, since the last one did.
pub fn all_shortest(lamp_count: Size, switches: [List<Int>]) -> Map<List<Int>, List<Int>> {
  var solution_of = Map<List<Int>, List<Int>>(), round: List<List<Int>> = [[]]
  solution_of[[]] = []
  while not round.is_empty() {
    var next = List<List<Int>>()
    for presses in round {
      before = after_presses(lamp_count, switches, [], presses)
      for switch in (presses.last() else 0)..switches.size {
        lit = after_presses(lamp_count, switches, before, [switch])
        if solution_of.has(lit) { continue }
        solution_of[lit] = presses + [switch]
        next.push(presses + [switch])
      }
    }

    round = next
  }

  solution_of
}

// Returns every solution that adds some of the `redundant` switches to the plain one, in the order
// of binary counting. `sums` is `sums_of_earlier` for the switches.
pub fn solutions_with(solution: [Int], redundant: [Int], sums: [List<Int>?]) -> List<List<Int>> {
  List.filled_by(1 << redundant.size, choice => {
    added = members_of(choice, redundant.size).map(at => redundant[at])
    undone = added.flat_map(switch => sums[switch] else panic("it isn't redundant"))
    without_pairs(sums.size, solution.list() + added + undone)
  })
}

// Returns the switches that are pressed an odd number of times, in ascending order.
pub fn without_pairs(switch_count: Size, presses: [Int]) -> List<Int> {
  var is_pressed = List.filled(switch_count, false)
  for switch in presses { is_pressed[switch] = not is_pressed[switch] }
  true_places(is_pressed)
}

// Returns the length of the shortest solution that adds some of `shortcuts` to the plain one. Each
// is a redundant switch, given as the switches that do the same.
pub fn fewest_with(switch_count: Size, solution: [Int], shortcuts: [List<Int>]) -> Int {
  var is_pressed = List.filled(switch_count, false)
  for switch in solution { is_pressed[switch] = true }

  // In a Gray code's order, each set of shortcuts differs from the one before by a single one.
  var presses = solution.size, fewest = solution.size
  for index in 1..1 << shortcuts.size {
    for switch in shortcuts[index.trailing_zeros()] {
      is_pressed[switch] = not is_pressed[switch]
      presses += if is_pressed[switch] { 1 } else { -1 }
    }

    fewest = min(fewest, presses + (index ^ (index >> 1)).count_ones())
  }

  fewest
}

// For each of `sets`, returns the earlier ones whose sum it is, or none if there are no such. Only
// sets that got none are used in a sum. Their members are below `limit`.
pub fn sums_of_earlier(limit: Size, sets: [List<Int>]) -> List<List<Int>?> {
  // A row has a column for each member, and then one for each set that has been added into it.
  var pivots = List<(Int, List<Bool>)>(), sums = List<List<Int>?>()
  for at, members in sets {
    var row = List.filled(limit + sets.size, false)
    for member in members { row[member] = true }
    for (column, pivot) in pivots {
      if row[column] { subtract(edit row, pivot) }
    }

    if row[..limit].find(true) is some(column) {
      row[limit + at] = true
      pivots.push((column, row))
      sums.push(none)
    } else {
      sums.push(true_places(row[limit..]))
    }
  }

  sums
}

// Picks out the redundant switches that could save a press, from `sums_of_earlier`.
pub fn shortcuts(sums: [List<Int>?]) -> List<List<Int>> {
  shortcut_switches(sums).filter_map(switch => sums[switch])
}

// Returns the numbers of the same switches. None does just what a lower-numbered one does.
pub fn shortcut_switches(sums: [List<Int>?]) -> List<Int> {
  true_places(List.filled_by(sums.size, switch => {
    sums[switch] is some(parts) and parts.size >= 2 and not sums[..switch].has(sums[switch])
  }))
}

// Returns the lamps that a seed's puzzle lights. `sums` is `sums_of_earlier` for the switches.
pub fn deal(
  lamp_count: Size,
  switches: [List<Int>],
  sums: [List<Int>?],
  presses: Size,
  seed: Int,
) -> List<Int> {
  var rng = random.new(seed)
  essential = true_places(sums.map(sum => sum is none))
  after_presses(lamp_count, switches, [], rng.sample(essential, presses))
}

// Returns the lamps that a seed's puzzle of this par lights, or none if the search gives up.
pub fn deal_par(
  lamp_count: Size,
  switches: [List<Int>],
  sums: [List<Int>?],
  par: Size,
  seed: Int,
) -> List<Int>? {
  var rng = random.new(seed)
  pool = true_places(sums.map(sum => sum is none or (sum is some(parts) and parts.size >= 2)))
  for _climb in 0..16 {
    var kept = List<Int>()
    for _try in 0..64 {
      var presses = rng.sample(pool.filter(switch => not kept.has(switch)), par - kept.size)
      presses.extend(kept)
      solution = without_pairs(sums.size, presses.flat_map(switch => sums[switch] else [switch]))
      best = solutions_with(solution, shortcut_switches(sums), sums).min_by(each => each.size)
        else panic("the plain one is among them")
      if best.size == par { return after_presses(lamp_count, switches, [], presses) }
      if best.size >= kept.size { kept = best }
    }
  }

  none
}

// Finds the first lamp whose equation contradicts earlier ones, and returns it after those. Returns
// none if there's no contradiction.
pub fn stuck_lamps(lamp_count: Size, switches: [List<Int>], lit: [Int]) -> List<Int>? {
  var switches_of = List.filled(lamp_count, List<Int>())
  for switch, lamps in switches {
    for lamp in lamps { switches_of[lamp].push(switch) }
  }

  is_lit = Set.of(lit)
  for lamp, sum in sums_of_earlier(switches.size, switches_of) {
    var lamps = sum else continue
    lamps.push(lamp)
    if lamps.count(each => is_lit.has(each)) % 2 == 1 { return lamps }
  }

  none
}

// Returns the numbers below `limit` whose bits are set in `choice`.
pub fn members_of(choice: Int, limit: Size) -> List<Int> {
  true_places(List.filled_by(limit, at => ((choice >> at) & 1) == 1))
}

fn true_places(flags: [Bool]) -> List<Int> {
  var places = List<Int>()
  for at, flag in flags {
    if flag { places.push(at) }
  }

  places
}
