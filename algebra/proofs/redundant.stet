// Why a solution's redundant switches decide the rest of it, and why only shortcuts can shorten it.

part of solver

// These presses flip the same lamps as the hints.
pub spec fn Solver.list_does_as(self, presses: [Int], hints: Hints) -> Bool {
  every lamp: Int {
    (wires.times_flipped(@wiring(), presses, lamp) % 2 == 1)
      == ranks_flip(@wiring(), @essential, hints.presses, lamp)
  }
}

proof fn repeats_cancel(wiring: [Wires], presses: [Int], lamp: Int) {
  decreases presses.size
  claim (wires.times_flipped(wiring, presses, lamp) % 2 == 1) == odd(
    wiring.size,
    switch => wires.is_pressed(presses, switch) and wires.flips(wiring, switch, lamp),
  )

  if presses.last() is some(last) {
    earlier = presses[..presses.size - 1]
    repeats_cancel(wiring, earlier, lamp)
    parity.add(
      wiring.size,
      switch => wires.is_pressed(presses, switch) and wires.flips(wiring, switch, lamp),
      switch => wires.is_pressed(earlier, switch) and wires.flips(wiring, switch, lamp),
      switch => switch == last and wires.flips(wiring, switch, lamp),
    )
    parity.only(last, wiring.size, switch => switch == last and wires.flips(wiring, switch, lamp))
  }
}

pub proof fn Solver.row_flips_as_listed(self, row: [u64], presses: [Int]) {
  require every switch in 0..@wiring().size {
    holds(row, switch) == wires.is_pressed(presses, switch)
  }

  claim every lamp: Int {
    wires.row_flips(@wiring(), row, lamp)
      == (wires.times_flipped(@wiring(), presses, lamp) % 2 == 1)
  } by {
    repeats_cancel(@wiring(), presses, lamp)
    parity.same(
      @wiring().size,
      switch => holds(row, switch) and wires.flips(@wiring(), switch, lamp),
      switch => wires.is_pressed(presses, switch) and wires.flips(@wiring(), switch, lamp),
    )
  }
}

// A row and a list that flip the same lamps, with the same redundant switches, are the same.
pub proof fn Solver.redundant_decide_rest(self, row: [u64], presses: [Int]) {
  require every lamp: Int {
    wires.row_flips(@wiring(), row, lamp)
      == (wires.times_flipped(@wiring(), presses, lamp) % 2 == 1)
  }

  require every switch in 0..@wiring().size {
    if wires.is_redundant(@wiring(), switch) {
      holds(row, switch) == wires.is_pressed(presses, switch)
    }
  }

  claim every switch in 0..@wiring().size {
    holds(row, switch) == wires.is_pressed(presses, switch)
  }

  model = @model()
  @essential_are_not_redundant()
  prove every lamp in 0..model.width() {
    not odd(
      model.wiring.size,
      switch => (holds(row, switch) != wires.is_pressed(presses, switch))
        and model.flips(switch, lamp),
    )
  } by {
    repeats_cancel(@wiring(), presses, lamp)
    parity.add(
      model.wiring.size,
      switch => (holds(row, switch) != wires.is_pressed(presses, switch))
        and model.flips(switch, lamp),
      switch => holds(row, switch) and wires.flips(@wiring(), switch, lamp),
      switch => wires.is_pressed(presses, switch) and wires.flips(@wiring(), switch, lamp),
    )
  }

  switches_never_cancel(self, switch => holds(row, switch) != wires.is_pressed(presses, switch))
}

pub spec fn Solver.are_shortcuts(self, switches: [Int]) -> Bool {
  shortcuts.are_all(@effects, switches)
}

// A shortest solution needs no others: the switch is essential or a shortcut.
pub spec fn Solver.is_useful(self, switch: Int) -> Bool {
  0 <= switch < @wiring().size
    and (is_shortcut(@effects, switch) or not wires.is_redundant(@wiring(), switch))
}

// A copy of a switch becomes the original, and a switch that does nothing is left out.
spec fn Solver.useful_for(self, switch: Int) -> List<Int> {
  if not (0 <= switch < @effects.size) { return [] }
  :redundant(parts) = @effects[switch] else return [switch]
  if is_compound_of(@effects, switch, parts) {
    return [
      range_list(0, switch).find_where(earlier => is_compound_of(@effects, earlier, parts))
        else switch,
    ]
  }

  rank = range_list(0, @essential.size).find_where(rank => holds(parts, rank)) else return []
  [item_at(@essential, rank)]
}

proof fn Solver.useful_does_the_same(self, switch: Int) {
  claim @useful_for(switch).size <= 1 and every each in @useful_for(switch) { @is_useful(each) }
  claim every lamp: Int {
    (wires.times_flipped(@wiring(), @useful_for(switch), lamp) % 2 == 1)
      == wires.flips(@wiring(), switch, lamp)
  } by {
    if @effects.get(switch) is some(:redundant(parts))
        and not is_compound_of(@effects, switch, parts) {
      only = range_list(0, @essential.size).find_where(rank => holds(parts, rank)) else -1
      prove every rank in 0..@essential.size { rank == only or not holds(parts, rank) } by {
        two_bits_count(parts, only, rank, parts.size * 64)
      }

      parity.only(
        only,
        @essential.size,
        rank => holds(parts, rank) and wires.flips(@wiring(), item_at(@essential, rank), lamp),
      )
      unfold ranks_flip(@wiring(), @essential, parts, lamp)
    }
  }

  @essential_are_not_redundant()
}

proof fn two_bits_count(row: [u64], one: Int, other: Int, end: Int) {
  require end >= 0
  claim bits.count_below(row, end)
    >= Int(one < end and holds(row, one)) + Int(other != one and other < end and holds(row, other))
}

pub spec fn Solver.made_useful(self, presses: [Int]) -> List<Int> {
  last = presses.last() else return []
  @made_useful(presses[..presses.size - 1]) + @useful_for(last)
}

// Any presses can be swapped for useful ones, and no more of them.
pub proof fn Solver.useful_are_enough(self, presses: [Int]) {
  decreases presses.size
  claim @made_useful(presses).size <= presses.size
  claim every switch in @made_useful(presses) { @is_useful(switch) }
  claim every lamp: Int {
    wires.times_flipped(@wiring(), @made_useful(presses), lamp) % 2
      == wires.times_flipped(@wiring(), presses, lamp) % 2
  }

  if presses.last() is some(last) {
    @useful_are_enough(presses[..presses.size - 1])
    @useful_does_the_same(last)
  }
}
