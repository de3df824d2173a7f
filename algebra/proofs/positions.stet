// Why presses turn the lamps off just when their steps add up to the position in `Distances`.

part of solver

spec fn is_step(effect: Effect, step: Position) -> Bool {
  match effect {
    :essential(rank) => every bit: Int { has_bit(step, bit) == (bit == rank) }
    :redundant(equivalent) => equivalent.first() is some(word) and word == step
  }
}

spec fn are_steps(steps: [Position], effects: [Effect], essential_count: Int) -> Bool {
  1 <= essential_count <= distances.most_essential
    and steps.size == effects.size
    and every switch, effect in effects { is_step(effect, steps[switch]) }
}

pub spec fn Solver.has_steps(self, steps: [Position]) -> Bool {
  are_steps(steps, @effects, @essential.size)
}

// Undoes `position_of`.
spec fn row_for(position: Position) -> [u64] {
  claim result.size == bits.line_words and result[0] == position
  claim every rank: Int { holds(result, rank) == has_bit(position, rank) }

  [u64(position), 0, 0, 0, 0, 0, 0, 0]
}

proof fn Solver.sum_flips_as_listed(self, steps: [Position], presses: [Int]) {
  row = row_for(distances.sum_of(steps, presses))

  require @has_steps(steps), every switch in presses { 0 <= switch < steps.size }
  decreases presses.size

  claim are_presses(row, @essential.size)
  claim every lamp: Int {
    ranks_flip(@wiring(), @essential, row, lamp)
      == (wires.times_flipped(@wiring(), presses, lamp) % 2 == 1)
  }

  if presses.last() is some(last) {
    earlier = presses[..presses.size - 1]
    before = row_for(distances.sum_of(steps, earlier))
    @sum_flips_as_listed(steps, earlier)

    match @effects[last] {
      :essential(rank) => one_rank_adds_its_switch(@wiring(), @essential, before, row, rank)
      :redundant(equivalent) => ranks_add_up(@wiring(), @essential, row, before, equivalent)
    }
  } else {
    prove every lamp: Int { not ranks_flip(@wiring(), @essential, row, lamp) } by {
      parity.nothing(
        @essential.size,
        rank => holds(row, rank) and wires.flips(@wiring(), item_at(@essential, rank), lamp),
      )
    }
  }
}

proof fn Solver.sum_tells_solution(
  self,
  steps: [Position],
  hints: [u64],
  lit: [u64],
  presses: [Int],
) {
  require @has_steps(steps), @solves(hints, lit)
  require every switch in presses { 0 <= switch < steps.size }
  claim wires.turns_off(@wiring(), presses, lit) == (distances.sum_of(steps, presses) == hints[0])

  row = row_for(distances.sum_of(steps, presses))
  @sum_flips_as_listed(steps, presses)
  if wires.turns_off(@wiring(), presses, lit) { @has_one_set_of_hints(row, hints, lit) }
  if row[0] == hints[0] { bits.same_bits_are_equal(row, hints) }
}

pub proof fn Solver.sums_tell_solutions(self, steps: [Position], hints: [u64], lit: [u64]) {
  require @has_steps(steps), @solves(hints, lit)
  claim every presses: [Int] {
    if every switch in presses { 0 <= switch < steps.size } {
      wires.turns_off(@wiring(), presses, lit) == (distances.sum_of(steps, presses) == hints[0])
    }
  } by {
    if every switch in presses { 0 <= switch < steps.size } {
      @sum_tells_solution(steps, hints, lit, presses)
    }
  }
}
