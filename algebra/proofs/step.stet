// Why `Step.of` eliminates its word. Its pivots' words and its `solved` words are two squares of
// bits, and each new pivot changes them so that they stay each other's inverse.

part of step

// A lamp in terms of the pivots' first equations, and the lamps that are still free.
spec fn solved_bit(plan: Plan, lamp: Int, column: Int) -> Bool {
  if has_bit(plan.mask, lamp) { has_bit(plan.solved[lamp], column) } else { lamp == column }
}

// What a column of `solved` stands for, in terms of lamps.
spec fn first_bit(plan: Plan, candidates: [Target], column: Int, lamp: Int) -> Bool {
  if has_bit(plan.mask, column) {
    has_bit(picks_for(candidates, plan.switches[column]), lamp)
  } else {
    column == lamp
  }
}

// An equation, once the pivots have been substituted into it.
spec fn substituted(plan: Plan, picks: u64, column: Int) -> Bool {
  opaque

  odd(64, lamp => has_bit(picks, lamp) and solved_bit(plan, lamp, column))
}

spec fn restored(plan: Plan, candidates: [Target], lamp: Int, other: Int) -> Bool {
  opaque

  odd(64, column => solved_bit(plan, lamp, column) and first_bit(plan, candidates, column, other))
}

spec fn are_inverse(plan: Plan, candidates: [Target]) -> Bool {
  (every bit in 0..64 {
    every other in 0..64 { restored(plan, candidates, bit, other) == (bit == other) }
  })
    and every bit in 0..64 {
      every other in 0..64 {
        if has_bit(plan.mask, bit) {
          substituted(plan, picks_for(candidates, plan.switches[bit]), other) == (bit == other)
        }
      }
    }
}

// A candidate is a sum of pivots whose switches don't come after its own.
spec fn is_spanned(plan: Plan, target: Target) -> Bool {
  every column in 0..64 {
    if substituted(plan, target.picks, column) {
      has_bit(plan.mask, column) and plan.switches[column] <= target.row
    }
  }
}

// No switch is the pivot of two lamps.
spec fn are_apart(plan: Plan) -> Bool {
  every one in 0..64 {
    every other in 0..64 {
      if has_bit(plan.mask, one) and has_bit(plan.mask, other) and one != other {
        plan.switches[one] != plan.switches[other]
      }
    }
  }
}

// The plan has only lamps that some candidate has.
spec fn keeps_to(plan: Plan, free: u64) -> Bool {
  is_within(plan.mask, free) and every bit in 0..64 {
    is_within(plan.solved[bit], free) and (has_bit(plan.mask, bit) or plan.solved[bit] == 0)
  }
}

// There's a test for each lamp that's left.
spec fn has_tests(plan: Plan, tests: [u64; 64], free: u64) -> Bool {
  keeps_to(plan, free) and every bit in 0..64 {
    every lamp in 0..64 {
      has_bit(tests[bit], lamp)
        == (has_bit(free, bit) and not has_bit(plan.mask, bit) and solved_bit(plan, lamp, bit))
    }
  }
}

spec fn fails_test(picks: u64, test: u64) -> Bool {
  opaque

  claim test != 0 or not result

  (picks & test).count_ones() % 2 == 1
}

// The tests find the free lamps that a candidate would be left with.
proof fn tests_find_lamps(plan: Plan, tests: [u64; 64], free: u64, picks: u64) {
  require has_tests(plan, tests, free), is_within(picks, free)
  claim every bit in 0..64 {
    fails_test(picks, tests[bit]) == (not has_bit(plan.mask, bit) and substituted(plan, picks, bit))
      and (has_bit(free, bit) or not substituted(plan, picks, bit))
  } by {
    test = tests[bit]
    bits.parity_of_word(picks & test)
    if not has_bit(free, bit) {
      parity.nothing(64, lamp => has_bit(picks, lamp) and solved_bit(plan, lamp, bit))
    }

    if has_bit(free, bit) and not has_bit(plan.mask, bit) {
      parity.same(
        64,
        lamp => has_bit(picks & test, lamp),
        lamp => has_bit(picks, lamp) and solved_bit(plan, lamp, bit),
      )
    } else {
      parity.nothing(64, lamp => has_bit(picks & test, lamp))
    }
  }
}

// `next` has one more pivot, whose equation is `target`'s with the earlier ones substituted.
spec fn adds_pivot(plan: Plan, next: Plan, pivot: Int, target: Target) -> Bool {
  0 <= pivot < 64
    and not has_bit(plan.mask, pivot)
    and substituted(plan, target.picks, pivot)
    and (every bit in 0..64 {
      has_bit(next.mask, bit) == (bit == pivot or has_bit(plan.mask, bit))
        and next.switches[bit] == if bit == pivot { target.row } else { plan.switches[bit] }
    })
    and every lamp in 0..64 {
      every column in 0..64 {
        solved_bit(next, lamp, column)
          == (solved_bit(plan, lamp, column)
            != (solved_bit(plan, lamp, pivot)
              and column != pivot
              and substituted(plan, target.picks, column)))
      }
    }
}

proof fn substitution_after(plan: Plan, next: Plan, pivot: Int, target: Target, picks: u64) {
  require adds_pivot(plan, next, pivot, target)
  claim every column in 0..64 {
    substituted(next, picks, column)
      == (substituted(plan, picks, column)
        != (substituted(plan, picks, pivot)
          and column != pivot
          and substituted(plan, target.picks, column)))
  } by {
    if column != pivot and substituted(plan, target.picks, column) {
      parity.add(
        64,
        lamp => has_bit(picks, lamp) and solved_bit(next, lamp, column),
        lamp => has_bit(picks, lamp) and solved_bit(plan, lamp, column),
        lamp => has_bit(picks, lamp) and solved_bit(plan, lamp, pivot),
      )
    }
  }
}

// Putting the first equations back into a substituted one gives what it started as.
proof fn substitution_is_undone(plan: Plan, candidates: [Target], picks: u64, lamp: Int) {
  require are_inverse(plan, candidates), 0 <= lamp < 64
  claim odd(
    64,
    column => substituted(plan, picks, column) and first_bit(plan, candidates, column, lamp),
  ) == has_bit(picks, lamp)

  prove every each in 0..64 {
    odd(64, column => solved_bit(plan, each, column) and first_bit(plan, candidates, column, lamp))
      == (each == lamp)
  }

  parity.weigh_sum(
    64,
    64,
    each => has_bit(picks, each),
    (each, column) => solved_bit(plan, each, column),
    column => first_bit(plan, candidates, column, lamp),
    column => substituted(plan, picks, column) and first_bit(plan, candidates, column, lamp),
    each => each == lamp and has_bit(picks, lamp),
  )
  parity.only(lamp, 64, each => each == lamp and has_bit(picks, lamp))
}

proof fn restored_after(
  plan: Plan,
  next: Plan,
  pivot: Int,
  target: Target,
  candidates: [Target],
  lamp: Int,
  other: Int,
) {
  require adds_pivot(plan, next, pivot, target), are_inverse(plan, candidates)
  require picks_for(candidates, target.row) == target.picks, 0 <= lamp < 64, 0 <= other < 64
  claim restored(next, candidates, lamp, other) == restored(plan, candidates, lamp, other)

  if solved_bit(plan, lamp, pivot) {
    substitution_is_undone(plan, candidates, target.picks, other)
    parity.add(
      64,
      column => solved_bit(next, lamp, column) and first_bit(next, candidates, column, other),
      column => solved_bit(plan, lamp, column) and first_bit(plan, candidates, column, other),
      column => (substituted(plan, target.picks, column)
          and first_bit(plan, candidates, column, other))
        != (column == pivot and has_bit(target.picks, other)),
    )
    parity.add(
      64,
      column => (substituted(plan, target.picks, column)
          and first_bit(plan, candidates, column, other))
        != (column == pivot and has_bit(target.picks, other)),
      column => substituted(plan, target.picks, column)
        and first_bit(plan, candidates, column, other),
      column => column == pivot and has_bit(target.picks, other),
    )
    parity.only(pivot, 64, column => column == pivot and has_bit(target.picks, other))
  }
}

// What `Step.of` has done, once it has looked at the candidates before `at`.
spec fn has_planned(plan: Plan, candidates: [Target], at: Int) -> Bool {
  opaque

  0 <= at <= candidates.size
    and are_inverse(plan, candidates)
    and are_apart(plan)
    and (every done in 0..at { is_spanned(plan, candidates[done]) })
    and every bit in 0..64 {
      every later in at..candidates.size {
        if has_bit(plan.mask, bit) { plan.switches[bit] < candidates[later].row }
      }
    }
}

proof fn nothing_is_planned(plan: Plan, candidates: [Target]) {
  require plan.mask == 0
  claim has_planned(plan, candidates, 0)

  prove every bit in 0..64 {
    every other in 0..64 { restored(plan, candidates, bit, other) == (bit == other) }
  } by {
    parity.only(
      bit,
      64,
      column => solved_bit(plan, bit, column) and first_bit(plan, candidates, column, other),
    )
  }
}

proof fn pivot_is_planned(plan: Plan, next: Plan, pivot: Int, candidates: [Target], at: Int) {
  require 0 <= at < candidates.size, sums.are_in_order(candidates)
  require has_planned(plan, candidates, at), adds_pivot(plan, next, pivot, candidates[at])
  claim has_planned(next, candidates, at + 1)

  target = candidates[at]
  prove every bit in 0..64 {
    every other in 0..64 { restored(next, candidates, bit, other) == (bit == other) }
  } by {
    restored_after(plan, next, pivot, target, candidates, bit, other)
  }

  prove every bit in 0..64 {
    every other in 0..64 {
      if has_bit(next.mask, bit) {
        substituted(next, picks_for(candidates, next.switches[bit]), other) == (bit == other)
      }
    }
  } by {
    substitution_after(plan, next, pivot, target, picks_for(candidates, next.switches[bit]))
  }

  prove every done in 0..at + 1 { is_spanned(next, candidates[done]) } by {
    substitution_after(plan, next, pivot, target, candidates[done].picks)
  }
}

// Candidates that fail no test are sums of the pivots so far.
proof fn passing_are_planned(
  plan: Plan,
  tests: [u64; 64],
  free: u64,
  candidates: [Target],
  at: Int,
  end: Int,
) {
  require has_planned(plan, candidates, at),
    has_tests(plan, tests, free),
    0 <= at <= end <= candidates.size
  require every target in candidates { is_within(target.picks, free) }
  require every each in at..end { passes(candidates[each].picks, tests, free ^ plan.mask) }
  claim has_planned(plan, candidates, end)

  prove every each in at..end { is_spanned(plan, candidates[each]) } by {
    tests_find_lamps(plan, tests, free, candidates[each].picks)
  }
}

spec fn passes(picks: u64, tests: [u64; 64], open: u64) -> Bool {
  every bit in 0..64 {
    if has_bit(open, bit) { not fails_test(picks, tests[bit]) }
  }
}

spec fn is_substituted_into(
  solved: [u64; 64],
  before: [u64; 64],
  pivot: Int,
  equation: u64,
) -> Bool {
  0 <= pivot < 64 and every bit in 0..64 {
    solved[bit]
      == if bit == pivot {
        equation
      } else {
        before[bit] ^ (if has_bit(before[bit], pivot) { equation ^ (u64(1) << pivot) } else { 0 })
      }
  }
}

proof fn pivot_is_added(
  plan: Plan,
  next: Plan,
  pivot: Int,
  target: Target,
  equation: u64,
  free: u64,
) {
  require is_substituted_into(next.solved, plan.solved, pivot, equation), 0 <= pivot < 64
  require next.mask == plan.mask | (u64(1) << pivot),
    next.switches == plan.switches.with_item_at(pivot, target.row)
  require not has_bit(plan.mask, pivot), has_bit(equation, pivot), is_within(equation, free)
  require every column in 0..64 {
    has_bit(equation, column) == substituted(plan, target.picks, column)
  }

  require keeps_to(plan, free)
  claim adds_pivot(plan, next, pivot, target) and keeps_to(next, free)
}

// The candidates that have become pivots pick nothing now, and the rest are as they were.
spec fn has_skipped(
  others: [Target],
  all: [Target],
  mask: u64,
  switches: [Size; 64],
  at: Int,
) -> Bool {
  0 <= at <= all.size and others.size == all.size and every each in 0..all.size {
    is_pivot = any bit in 0..64 { has_bit(mask, bit) and switches[bit] == all[each].row }
    others[each].row == all[each].row
      and others[each].picks == (if is_pivot { 0 } else { all[each].picks })
      and (each < at or not is_pivot)
  }
}

proof fn pivots_are_skipped(others: [Target], all: [Target], plan: Plan, at: Int) {
  require has_skipped(others, all, plan.mask, plan.switches, at), sums.are_in_order(all)
  claim every row: Size {
    picks_for(others, row) == if plan.bit_for(row) >= 0 { 0 } else { picks_for(all, row) }
  } by {
    if all.find_where(target => target.row == row) is some(place) {
      prove picks_for(all, row) == all[place].picks
        and picks_for(others, row) == others[place].picks
    }
  }
}
