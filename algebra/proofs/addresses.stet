// Why presses turn the lamps off just when their jumps add up to the address in `Distances`.

part of solver

spec fn is_jump(effect: Effect, jump: Address) -> Bool {
  match effect {
    :essential(rank) => every bit: Int { has_bit(jump, bit) == (bit == rank) }
    :redundant(equivalent) => equivalent.first() is some(word) and word == jump
  }
}

spec fn are_jumps(jumps: [Address], effects: [Effect], essential_count: Int) -> Bool {
  1 <= essential_count <= distances.most_essential
    and jumps.size == effects.size
    and every switch, effect in effects { is_jump(effect, jumps[switch]) }
}

pub spec fn Solver.has_jumps(self, jumps: [Address]) -> Bool {
  are_jumps(jumps, @effects, @essential.size)
}

// Undoes `address_of`.
spec fn row_for(address: Address) -> [u64] {
  claim result.size == bits.line_words and result[0] == address
  claim every rank: Int { holds(result, rank) == has_bit(address, rank) }

  [u64(address), 0, 0, 0, 0, 0, 0, 0]
}

proof fn Solver.sum_flips_as_listed(self, jumps: [Address], presses: [Int]) {
  row = row_for(distances.sum_of(jumps, presses))

  require @has_jumps(jumps), every switch in presses { 0 <= switch < jumps.size }
  decreases presses.size

  claim are_presses(row, @essential.size)
  claim every lamp: Int {
    ranks_flip(@wiring(), @essential, row, lamp)
      == (wires.times_flipped(@wiring(), presses, lamp) % 2 == 1)
  }

  if presses.last() is some(last) {
    earlier = presses[..presses.size - 1]
    before = row_for(distances.sum_of(jumps, earlier))
    @sum_flips_as_listed(jumps, earlier)

    match @effects[last] {
      :essential(rank) => one_rank_adds_its_switch(@wiring(), @essential, before, row, rank)
      :redundant(equivalent) => ranks_add_up(@wiring(), @essential, row, before, equivalent)
    }
  } else {
    prove every lamp: Int { not ranks_flip(@wiring(), @essential, row, lamp) } by {
      parity.nothing(
        @essential.size,
        rank => holds(row, rank) and wires.flips(@wiring(), item_at(@essential, rank), lamp),
      )
    }
  }
}

proof fn Solver.sum_tells_solution(
  self,
  jumps: [Address],
  hints: [u64],
  lit: [u64],
  presses: [Int],
) {
  require @has_jumps(jumps), @solves(hints, lit)
  require every switch in presses { 0 <= switch < jumps.size }
  claim wires.turns_off(@wiring(), presses, lit) == (distances.sum_of(jumps, presses) == hints[0])

  row = row_for(distances.sum_of(jumps, presses))
  @sum_flips_as_listed(jumps, presses)
  if wires.turns_off(@wiring(), presses, lit) { @has_one_set_of_hints(row, hints, lit) }
  if row[0] == hints[0] { bits.same_bits_are_equal(row, hints) }
}

pub proof fn Solver.sums_tell_solutions(self, jumps: [Address], hints: [u64], lit: [u64]) {
  require @has_jumps(jumps), @solves(hints, lit)
  claim every presses: [Int] {
    if every switch in presses { 0 <= switch < jumps.size } {
      wires.turns_off(@wiring(), presses, lit) == (distances.sum_of(jumps, presses) == hints[0])
    }
  } by {
    if every switch in presses { 0 <= switch < jumps.size } {
      @sum_tells_solution(jumps, hints, lit, presses)
    }
  }
}
