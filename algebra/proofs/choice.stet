// Why the essential switches are just those that earlier ones can't stand in for, and why a
// position has only one solution that keeps to them.

part of solver

// A sum over some essential switches can go by rank.
proof fn switches_by_rank(
  solver: Solver,
  is_pressed: fn(Int) -> Bool,
  lamp: Int,
  by_rank: fn(Int) -> Bool,
) {
  model = solver.model()

  require every switch in 0..model.wiring.size {
    if is_pressed(switch) { model.is_solved(switch) }
  }

  require every rank, switch in solver.essential {
    by_rank(rank) == (is_pressed(switch) and model.flips(switch, lamp))
  }

  claim odd(model.wiring.size, switch => is_pressed(switch) and model.flips(switch, lamp))
    == odd(solver.essential.size, by_rank)

  parity.relist(
    solver.essential,
    model.wiring.size,
    switch => is_pressed(switch) and model.flips(switch, lamp),
    by_rank,
  )
}

proof fn switches_never_cancel(solver: Solver, is_pressed: fn(Int) -> Bool) {
  model = solver.model()

  require every switch in 0..model.wiring.size {
    if is_pressed(switch) { model.is_solved(switch) }
  }

  require every lamp in 0..model.width() {
    not odd(model.wiring.size, switch => is_pressed(switch) and model.flips(switch, lamp))
  }

  claim every switch in 0..model.wiring.size { not is_pressed(switch) }

  row = answers.row_where(
    model.width(),
    pivot => model.is_pivot(pivot) and is_pressed(model.switch_of(pivot)),
  )
  pivots_are_listed(model, solver.essential, solver.pivots)
  prove every lamp in 0..model.width() { not answers.pivots_flip(model, row, lamp) } by {
    switches_by_rank(
      solver,
      is_pressed,
      lamp,
      rank => is_pressed(item_at(solver.essential, rank))
        and model.flips(item_at(solver.essential, rank), lamp),
    )
    parity.relist(
      solver.pivots,
      model.width(),
      pivot => bit_of(row, pivot) and model.flips(model.switch_of(pivot), lamp),
      rank => is_pressed(item_at(solver.essential, rank))
        and model.flips(item_at(solver.essential, rank), lamp),
    )
  }

  answers.pivots_never_cancel(model, row)
}

// Two sets of essential switches that flip the same lamps are the same.
proof fn lamps_tell_switches(solver: Solver, one: fn(Int) -> Bool, other: fn(Int) -> Bool) {
  model = solver.model()

  require every switch in 0..model.wiring.size {
    if one(switch) or other(switch) { model.is_solved(switch) }
  }

  require every lamp in 0..model.width() {
    odd(model.wiring.size, switch => one(switch) and model.flips(switch, lamp))
      == odd(model.wiring.size, switch => other(switch) and model.flips(switch, lamp))
  }

  claim every switch in 0..model.wiring.size { one(switch) == other(switch) }

  prove every lamp in 0..model.width() {
    not odd(
      model.wiring.size,
      switch => (one(switch) != other(switch)) and model.flips(switch, lamp),
    )
  } by {
    parity.add(
      model.wiring.size,
      switch => (one(switch) != other(switch)) and model.flips(switch, lamp),
      switch => one(switch) and model.flips(switch, lamp),
      switch => other(switch) and model.flips(switch, lamp),
    )
  }

  switches_never_cancel(solver, switch => one(switch) != other(switch))
}

// The essential switches that do what any switch does. None of them is later than it.
spec fn stands_on(model: Model, switch: Int, part: Int) -> Bool {
  if model.is_solved(switch) {
    part == switch
  } else {
    part != switch and model.has_part(switch, part)
  }
}

proof fn parts_stand_in(model: Model, switch: Int) {
  require model.is_finished(), 0 <= switch < model.wiring.size
  claim every part in 0..model.wiring.size {
    if stands_on(model, switch, part) { part <= switch and model.is_solved(part) }
  }

  claim every lamp in 0..model.width() {
    odd(model.wiring.size, part => stands_on(model, switch, part) and model.flips(part, lamp))
      == model.flips(switch, lamp)
  } by {
    if model.is_solved(switch) {
      parity.only(
        switch,
        model.wiring.size,
        part => stands_on(model, switch, part) and model.flips(part, lamp),
      )
    } else {
      parity.add(
        model.wiring.size,
        part => stands_on(model, switch, part) and model.flips(part, lamp),
        part => model.has_part(switch, part) and model.flips(part, lamp),
        part => part == switch and model.flips(part, lamp),
      )
      parity.only(switch, model.wiring.size, part => part == switch and model.flips(part, lamp))
    }
  }
}

spec fn parts_below(model: Model, switch: Int, end: Int) -> List<Int> {
  claim result.size <= max(end, 0) and every part in result { 0 <= part < end }

  if end <= 0 { return [] }
  earlier = parts_below(model, switch, end - 1)
  if stands_on(model, switch, end - 1) { earlier + [end - 1] } else { earlier }
}

proof fn listed_parts_flip(model: Model, switch: Int, end: Int, lamp: Int) {
  require end >= 0
  decreases end
  claim (wires.times_flipped(model.wiring, parts_below(model, switch, end), lamp) % 2 == 1)
    == odd(end, part => stands_on(model, switch, part) and model.flips(part, lamp))

  if end > 0 { listed_parts_flip(model, switch, end - 1, lamp) }
}

proof fn unsolved_is_redundant(solver: Solver, switch: Int) {
  model = solver.model()

  require 0 <= switch < model.wiring.size, not model.is_solved(switch)

  claim wires.is_redundant(model.wiring, switch)

  presses = parts_below(model, switch, switch)
  parts_stand_in(model, switch)
  prove every lamp: Int {
    wires.flips(model.wiring, switch, lamp)
      == (wires.times_flipped(model.wiring, presses, lamp) % 2 == 1)
  } by {
    listed_parts_flip(model, switch, switch, lamp)
    parity.ends_at(
      switch,
      model.wiring.size,
      part => stands_on(model, switch, part) and model.flips(part, lamp),
    )
  }
}

proof fn none_stand_in_for_solved(solver: Solver, switch: Int, presses: [Int]) {
  model = solver.model()

  require model.is_solved(switch)

  claim not wires.stand_in_for(model.wiring, presses, switch)

  count = model.wiring.size
  if wires.stand_in_for(model.wiring, presses, switch) {
    prove every part in 0..count {
      if part >= switch or not model.is_solved(part) { not stand_on(model, presses, part) }
    } by {
      if part >= switch or not model.is_solved(part) {
        prove every at in 0..presses.size { not stands_on(model, item_at(presses, at), part) } by {
          parts_stand_in(model, presses[at])
        }

        parity.nothing(presses.size, at => stands_on(model, item_at(presses, at), part))
      }
    }

    prove every lamp in 0..model.width() {
      odd(count, part => stand_on(model, presses, part) and model.flips(part, lamp))
        == odd(count, part => part == switch and model.flips(part, lamp))
    } by {
      their_parts_flip_the_same(model, presses, lamp)
      parity.counted(
        presses,
        each => wires.flips(model.wiring, each, lamp),
        at => model.flips(item_at(presses, at), lamp),
      )
      parity.only(switch, count, part => part == switch and model.flips(part, lamp))
    }

    lamps_tell_switches(solver, part => stand_on(model, presses, part), part => part == switch)
  }
}

spec fn stand_on(model: Model, presses: [Int], part: Int) -> Bool {
  odd(presses.size, at => stands_on(model, item_at(presses, at), part))
}

proof fn their_parts_flip_the_same(model: Model, presses: [Int], lamp: Int) {
  require model.is_finished(),
    0 <= lamp < model.width(),
    every switch in presses { 0 <= switch < model.wiring.size }
  claim odd(model.wiring.size, part => stand_on(model, presses, part) and model.flips(part, lamp))
    == odd(presses.size, at => model.flips(item_at(presses, at), lamp))

  prove every at in 0..presses.size {
    odd(
      model.wiring.size,
      part => stands_on(model, item_at(presses, at), part) and model.flips(part, lamp),
    ) == model.flips(item_at(presses, at), lamp)
  } by {
    parts_stand_in(model, item_at(presses, at))
  }

  parity.weigh_sum(
    presses.size,
    model.wiring.size,
    at => at < presses.size,
    (at, part) => stands_on(model, item_at(presses, at), part),
    part => model.flips(part, lamp),
    part => stand_on(model, presses, part) and model.flips(part, lamp),
    at => model.flips(item_at(presses, at), lamp),
  )
}

pub proof fn Solver.essential_are_not_redundant(self) {
  claim every switch in 0..@wiring().size {
    parity.is_among(@essential, @essential.size, switch)
      == not wires.is_redundant(@wiring(), switch)
  } by {
    if @model().is_solved(switch) {
      prove every presses: [Int] { not wires.stand_in_for(@wiring(), presses, switch) } by {
        none_stand_in_for_solved(self, switch, presses)
      }
    } else {
      unsolved_is_redundant(self, switch)
    }
  }
}

pub proof fn Solver.count_of_essential(self) {
  claim @essential.size
    == range_list(0, @wiring().size).count(switch => not wires.is_redundant(@wiring(), switch))

  @essential_are_not_redundant()
  ascending_is_counted(
    @essential,
    @wiring().size,
    switch => not wires.is_redundant(@wiring(), switch),
  )
}

proof fn ascending_is_counted(members: [Int], end: Int, is_member: fn(Int) -> Bool) {
  require end >= 0, bits.is_ascending(members), every each in members { 0 <= each < end }
  require every each in 0..end {
    parity.is_among(members, members.size, each) == is_member(each)
  }

  decreases end
  claim members.size == range_list(0, end).count(is_member)

  if end > 0 {
    earlier = if is_member(end - 1) { members[..members.size - 1] } else { members }
    ascending_is_counted(earlier, end - 1, is_member)
  }
}

// A plain solution is a set of essential switches that flips the lamps that are lit.
proof fn plain_solution_as_set(solver: Solver, plain: [Int], lit: [u64]) {
  model = solver.model()

  require wires.is_plain_solution(model.wiring, plain, lit)

  claim every switch in 0..model.wiring.size {
    if parity.is_among(plain, plain.size, switch) { model.is_solved(switch) }
  }

  claim every lamp in 0..model.width() {
    odd(
      model.wiring.size,
      switch => parity.is_among(plain, plain.size, switch) and model.flips(switch, lamp),
    ) == holds(lit, lamp)
  } by {
    parity.counted(
      plain,
      switch => wires.flips(model.wiring, switch, lamp),
      at => model.flips(item_at(plain, at), lamp),
    )
    parity.relist(
      plain,
      model.wiring.size,
      switch => parity.is_among(plain, plain.size, switch) and model.flips(switch, lamp),
      at => model.flips(item_at(plain, at), lamp),
    )
  }

  solver.essential_are_not_redundant()
}

pub proof fn Solver.has_one_plain_solution(self, one: [Int], other: [Int], lit: [u64]) {
  require wires.is_plain_solution(@wiring(), one, lit),
    wires.is_plain_solution(@wiring(), other, lit)
  claim one == other

  plain_solution_as_set(self, one, lit)
  plain_solution_as_set(self, other, lit)
  lamps_tell_switches(
    self,
    switch => parity.is_among(one, one.size, switch),
    switch => parity.is_among(other, other.size, switch),
  )
  same_members_in_order(one, other, @wiring().size, max(one.size, other.size))
}

proof fn same_members_in_order(one: [Int], other: [Int], limit: Int, end: Int) {
  require bits.is_ascending(one), bits.is_ascending(other), end >= 0
  require every each in one { 0 <= each < limit }, every each in other { 0 <= each < limit }
  require every each in 0..limit {
    parity.is_among(one, one.size, each) == parity.is_among(other, other.size, each)
  }

  decreases end
  claim min(one.size, end) == min(other.size, end)
    and every at in 0..min(one.size, end) { one[at] == other[at] }

  if end > 0 {
    same_members_in_order(one, other, limit, end - 1)
    if end <= one.size {
      prove parity.is_among(one, one.size, one[end - 1])
        and parity.is_among(other, other.size, one[end - 1])
    }

    if end <= other.size {
      prove parity.is_among(other, other.size, other[end - 1])
        and parity.is_among(one, one.size, other[end - 1])
    }
  }
}

spec fn has_switch(essential: [Size], presses: [u64], switch: Int) -> Bool {
  any rank in 0..essential.size { essential[rank] == switch and holds(presses, rank) }
}

// Hints are a set of essential switches that flips the lamps that are lit.
proof fn hints_as_set(solver: Solver, presses: [u64], lit: [u64]) {
  model = solver.model()
  essential = solver.essential[..]

  require solver.solves(presses, lit)

  claim every rank, switch in essential {
    has_switch(essential, presses, switch) == holds(presses, rank)
  }

  claim every lamp in 0..model.width() {
    odd(
      model.wiring.size,
      switch => has_switch(essential, presses, switch) and model.flips(switch, lamp),
    ) == holds(lit, lamp)
  } by {
    switches_by_rank(
      solver,
      switch => has_switch(essential, presses, switch),
      lamp,
      rank => holds(presses, rank) and wires.flips(model.wiring, item_at(essential, rank), lamp),
    )
    unfold ranks_flip(model.wiring, essential, presses, lamp)
  }
}

pub proof fn Solver.has_one_set_of_hints(self, one: [u64], other: [u64], lit: [u64]) {
  require @solves(one, lit), @solves(other, lit)
  claim one == other

  hints_as_set(self, one, lit)
  hints_as_set(self, other, lit)
  lamps_tell_switches(
    self,
    switch => has_switch(@essential, one, switch),
    switch => has_switch(@essential, other, switch),
  )
  bits.same_bits_are_equal(one, other)
}

// So the first hint is the plain solution's first press, however it was arrived at.
pub proof fn Solver.starts_as_plain(self, hints: Hints, lit: [u64]) {
  require @solves(hints.presses, lit)
  claim every plain: [Int] {
    if wires.is_plain_solution(@wiring(), plain, lit) { have_same_start(@essential, hints, plain) }
  } by {
    if wires.is_plain_solution(@wiring(), plain, lit) { @starts_as(hints, plain, lit) }
  }
}

pub spec fn have_same_start(essential: [Size], hints: Hints, plain: [Int]) -> Bool {
  if hints.first is some(rank) {
    plain.size > 0 and plain[0] == item_at(essential, rank)
  } else {
    plain.size == 0
  }
}

proof fn Solver.starts_as(self, hints: Hints, plain: [Int], lit: [u64]) {
  require @solves(hints.presses, lit), wires.is_plain_solution(@wiring(), plain, lit)
  claim have_same_start(@essential, hints, plain)

  presses = hints.presses
  plain_solution_as_set(self, plain, lit)
  hints_as_set(self, presses, lit)
  lamps_tell_switches(
    self,
    switch => has_switch(@essential, presses, switch),
    switch => parity.is_among(plain, plain.size, switch),
  )
  if plain.size > 0 {
    prove parity.is_among(plain, plain.size, plain[0]) and has_switch(@essential, presses, plain[0])
  }
}
