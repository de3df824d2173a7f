// What the model's answers mean for real presses.

part of solver

spec fn terms_of(model: Model, lit: [u64]) -> List<Bool> {
  answers.reduced_before(model, unpacked(lit), model.words)
}

spec fn pivots_for(model: Model, lit: [u64]) -> List<Bool> {
  answers.expanded_from(model, terms_of(model, lit), 0)
}

proof fn expansion_lights_position(solver: Solver, lit: [u64]) {
  require solver.is_position(lit), answers.is_spanned(solver.model(), unpacked(lit))
  claim every lamp in 0..solver.model().width() {
    answers.pivots_flip(solver.model(), pivots_for(solver.model(), lit), lamp) == holds(lit, lamp)
  }

  answers.terms_add_up(solver.model(), unpacked(lit))
  answers.expansion_lights_terms(solver.model(), terms_of(solver.model(), lit))
}

proof fn expansion_solves(solver: Solver, lit: [u64], presses: [u64]) {
  require solver.is_position(lit), answers.is_spanned(solver.model(), unpacked(lit))
  require is_by_rank(presses, solver.pivots, pivots_for(solver.model(), lit))
  claim solver.solves(presses, lit)

  expansion_lights_position(solver, lit)
  ranks_flip_as_pivots(
    solver.model(),
    solver.essential,
    solver.pivots,
    presses,
    pivots_for(solver.model(), lit),
  )
  nothing_flips_off_board(solver.wiring(), solver.model().lamp_count, solver.essential, presses)
}

// The switches of the pivots that a row marks, of those below `end`.
spec fn switches_below(model: Model, row: [Bool], end: Int) -> List<Int> {
  claim result.size <= max(end, 0) and every switch in result { 0 <= switch < model.wiring.size }

  if end <= 0 { return [] }
  earlier = switches_below(model, row, end - 1)
  if bit_of(row, end - 1) and model.is_pivot(end - 1) {
    earlier + [model.switch_of(end - 1)]
  } else {
    earlier
  }
}

proof fn switches_flip_as_pivots(model: Model, row: [Bool], end: Int, lamp: Int) {
  require end >= 0
  decreases end
  claim (wires.times_flipped(model.wiring, switches_below(model, row, end), lamp) % 2 == 1)
    == odd(end, pivot => bit_of(row, pivot) and model.flips(model.switch_of(pivot), lamp))

  if end > 0 { switches_flip_as_pivots(model, row, end - 1, lamp) }
}

proof fn spanned_is_solvable(solver: Solver, lit: [u64]) {
  require solver.is_position(lit)

  model = solver.model()
  claim answers.is_spanned(model, unpacked(lit)) == wires.can_turn_off(model.wiring, lit)

  prove every presses: [Int] {
    if wires.turns_off(model.wiring, presses, lit) { answers.is_spanned(model, unpacked(lit)) }
  } by {
    if wires.turns_off(model.wiring, presses, lit) {
      prove every lamp in 0..model.width() {
        bit_of(unpacked(lit), lamp)
          == odd(presses.size, at => model.flips(item_at(presses, at), lamp))
      } by {
        parity.counted(
          presses,
          switch => wires.flips(model.wiring, switch, lamp),
          at => model.flips(item_at(presses, at), lamp),
        )
      }

      answers.pressed_is_spanned(model, unpacked(lit), presses.size, at => item_at(presses, at))
    }
  }

  if answers.is_spanned(model, unpacked(lit)) {
    row = pivots_for(model, lit)
    presses = switches_below(model, row, model.lamp_count)
    expansion_lights_position(solver, lit)
    prove every lamp: Int {
      holds(lit, lamp) == (wires.times_flipped(model.wiring, presses, lamp) % 2 == 1)
    } by {
      switches_flip_as_pivots(model, row, model.lamp_count, lamp)
      parity.ends_at(
        model.lamp_count,
        model.width(),
        pivot => bit_of(row, pivot) and model.flips(model.switch_of(pivot), lamp),
      )
    }

    presses_show_solvable(model.wiring, presses, lit)
  }
}

proof fn presses_show_solvable(wiring: [Wires], presses: [Int], lit: [u64]) {
  require wires.turns_off(wiring, presses, lit), presses.size <= 1 << 48, wiring.size <= 1 << 48
  claim wires.can_turn_off(wiring, lit)
}

proof fn parity_sets_tell(solver: Solver, lit: [u64]) {
  require solver.is_position(lit)

  model = solver.model()
  claim every set in solver.parity_sets {
    odd(set.members.size * 64, bit => holds(set.members, bit) and holds(lit, bit))
      == answers.has_term(model, unpacked(lit), set.lamp)
  } by {
    answers.parity_set_tells(model, set.members, set.lamp, unpacked(lit))
    parity.same(
      model.width(),
      bit => holds(set.members, bit) and holds(lit, bit),
      each => holds(set.members, each) and bit_of(unpacked(lit), each),
    )
  }

  claim every lamp in model.lamp_count..model.width() {
    not answers.has_term(model, unpacked(lit), lamp)
  }

  answers.terms_are_on_board(model, unpacked(lit))
}

// Counting through a row's list of numbers is the same as summing over its bits.
proof fn count_of_members(
  row: [u64],
  numbers: [Int],
  count: Int,
  is_counted: fn(Int) -> Bool,
  term: fn(Int) -> Bool,
) {
  require 0 <= count <= 1 << 62,
    every number in numbers { 0 <= number < count },
    bits.are_distinct(numbers)
  require every bit in 0..count {
    numbers.has(bit) == holds(row, bit) and term(bit) == (holds(row, bit) and is_counted(bit))
  }

  claim (numbers.count(is_counted) % 2 == 1) == odd(count, term)

  parity.counted(numbers, is_counted, at => is_counted(item_at(numbers, at)))

  parity.relist(numbers, count, term, at => is_counted(item_at(numbers, at)))
}

proof fn parity_set_is_stuck(solver: Solver, lit: [u64], set: [u64], leftover: Int, lamps: [Int]) {
  model = solver.model()

  require lit.size == model.words, 0 <= leftover < model.width(), not model.is_pivot(leftover)
  require answers.is_parity_set(model, set, leftover),
    answers.has_term(model, unpacked(lit), leftover)
  require bits.is_ascending(lamps),
    every lamp in lamps { holds(set, lamp) },
    every lamp: Int { lamps.has(lamp) == holds(set, lamp) }

  claim lamps.count(lamp => holds(lit, lamp)) % 2 == 1
  claim every switch in 0..model.wiring.size {
    lamps.count(lamp => wires.flips(model.wiring, switch, lamp)) % 2 == 0
  } by {
    count_of_members(
      set,
      lamps,
      model.width(),
      lamp => wires.flips(model.wiring, switch, lamp),
      each => holds(set, each) and model.flips(switch, each),
    )
  }

  answers.parity_set_tells(model, set, leftover, unpacked(lit))
  count_of_members(
    set,
    lamps,
    model.width(),
    lamp => holds(lit, lamp),
    each => holds(set, each) and bit_of(unpacked(lit), each),
  )
}

// A row's ranks flip the same lamps, in whatever order their switches are pressed.
pub proof fn Solver.listed_ranks_flip(self, presses: [u64], ranks: [Int], switches: [Int]) {
  require bits.are_distinct(ranks), every rank: Int { ranks.has(rank) == holds(presses, rank) }
  require switches.size == ranks.size,
    every at, rank in ranks {
      0 <= rank < @essential.size and switches[at] == @essential[rank]
    }

  claim every lamp: Int {
    (wires.times_flipped(@wiring(), switches, lamp) % 2 == 1)
      == ranks_flip(@wiring(), @essential, presses, lamp)
  } by {
    parity.counted(
      switches,
      switch => wires.flips(@wiring(), switch, lamp),
      at => wires.flips(@wiring(), item_at(switches, at), lamp),
    )
    parity.counted(
      ranks,
      rank => wires.flips(@wiring(), item_at(@essential, rank), lamp),
      at => wires.flips(@wiring(), item_at(switches, at), lamp),
    )
    count_of_members(
      presses,
      ranks,
      @essential.size,
      rank => wires.flips(@wiring(), item_at(@essential, rank), lamp),
      rank => holds(presses, rank) and wires.flips(@wiring(), item_at(@essential, rank), lamp),
    )
  }
}

proof fn one_rank_adds_its_switch(
  wiring: [Wires],
  essential: [Size],
  before: [u64],
  after: [u64],
  own: Int,
) {
  require 0 <= own < essential.size,
    every rank in 0..essential.size { holds(after, rank) == (holds(before, rank) != (rank == own)) }
  claim every lamp: Int {
    ranks_flip(wiring, essential, after, lamp)
      == (ranks_flip(wiring, essential, before, lamp) != wires.flips(wiring, essential[own], lamp))
  } by {
    parity.add(
      essential.size,
      rank => holds(after, rank) and wires.flips(wiring, item_at(essential, rank), lamp),
      rank => holds(before, rank) and wires.flips(wiring, item_at(essential, rank), lamp),
      rank => rank == own and wires.flips(wiring, item_at(essential, rank), lamp),
    )
    parity.only(
      own,
      essential.size,
      rank => rank == own and wires.flips(wiring, item_at(essential, rank), lamp),
    )
  }
}

pub proof fn ranks_add_up(
  wiring: [Wires],
  essential: [Size],
  sum: [u64],
  one: [u64],
  other: [u64],
) {
  require every rank in 0..essential.size {
    holds(sum, rank) == (holds(one, rank) != holds(other, rank))
  }

  claim every lamp: Int {
    ranks_flip(wiring, essential, sum, lamp)
      == (ranks_flip(wiring, essential, one, lamp) != ranks_flip(wiring, essential, other, lamp))
  } by {
    parity.add(
      essential.size,
      rank => holds(sum, rank) and wires.flips(wiring, item_at(essential, rank), lamp),
      rank => holds(one, rank) and wires.flips(wiring, item_at(essential, rank), lamp),
      rank => holds(other, rank) and wires.flips(wiring, item_at(essential, rank), lamp),
    )
  }
}

spec fn by_pivot(solver: Solver, presses: [u64]) -> List<Bool> {
  answers.row_where(solver.model().width(), pivot => any rank in 0..solver.pivots.size {
    solver.pivots[rank] == pivot and holds(presses, rank)
  })
}

// Essential switches never cancel out, so the lamps are off just when there are no hints.
pub proof fn Solver.is_empty_when_off(self, presses: [u64], lit: [u64]) {
  require @solves(presses, lit)
  claim bits.is_empty(presses) == bits.is_empty(lit)

  model = @model()
  if bits.is_empty(presses) {
    prove every lamp: Int { not holds(lit, lamp) } by {
      parity.nothing(
        @essential.size,
        rank => holds(presses, rank) and wires.flips(@wiring(), item_at(@essential, rank), lamp),
      )
    }
  }

  if bits.is_empty(lit) {
    row = by_pivot(self, presses)
    prove every rank, pivot in @pivots {
      model.is_solved(@essential[rank]) and model.switch_of(pivot) == @essential[rank]
    }

    ranks_flip_as_pivots(model, @essential, @pivots, presses, row)
    answers.pivots_never_cancel(model, row)
  }
}

// A board has essential switches unless none of its switches flips anything.
pub proof fn Solver.has_essential_if_wired(self) {
  claim (@essential.size == 0) == every switch in 0..@wiring().size {
    every lamp: Int { not wires.flips(@wiring(), switch, lamp) }
  }

  model = @model()
  if @essential.size == 0 {
    prove every switch in 0..@wiring().size {
      every lamp: Int { not wires.flips(@wiring(), switch, lamp) }
    } by {
      prove is_effect(model, @essential, @effects[switch], switch)
    }
  } else if every switch in 0..@wiring().size {
    every lamp: Int { not wires.flips(@wiring(), switch, lamp) }
  } {
    first = @pivots[0]
    row = answers.row_where(model.width(), pivot => pivot == first)
    prove every lamp in 0..model.width() { not answers.pivots_flip(model, row, lamp) } by {
      parity.nothing(
        model.width(),
        pivot => bit_of(row, pivot) and model.flips(model.switch_of(pivot), lamp),
      )
    }

    answers.pivots_never_cancel(model, row)
    prove bit_of(row, first)
  }
}
