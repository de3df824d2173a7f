// How the hints' bits, which go by rank, match the model's, which go by pivot.

part of solver

// The essential switches are listed in order, each beside its pivot.
spec fn are_ranks(model: Model, essential: [Size], pivots: [Size], end: Int) -> Bool {
  essential.size == pivots.size
    and bits.is_ascending(essential)
    and (every rank, switch in essential {
      switch < end and model.pivot_of(switch) == pivots[rank]
    })
    and every switch in 0..end {
      if model.is_solved(switch) { parity.is_among(essential, essential.size, switch) }
    }
}

spec fn is_by_rank(presses: [u64], pivots: [Size], row: [Bool]) -> Bool {
  presses.size == bits.words_for(pivots.size) and every rank: Int {
    holds(presses, rank) == (pivots.get(rank) is some(pivot) and bit_of(row, pivot))
  }
}

proof fn pivots_are_listed(model: Model, essential: [Size], pivots: [Size]) {
  require model.is_finished(), are_ranks(model, essential, pivots, model.wiring.size)
  claim every rank, pivot in pivots {
    model.is_solved(essential[rank]) and model.switch_of(pivot) == essential[rank]
  }

  claim every pivot in 0..model.width() {
    if model.is_pivot(pivot) { parity.is_among(pivots, pivots.size, pivot) }
  }
}

proof fn ranks_flip_as_pivots(
  model: Model,
  essential: [Size],
  pivots: [Size],
  presses: [u64],
  row: [Bool],
) {
  require model.is_finished(),
    are_ranks(model, essential, pivots, model.wiring.size),
    is_by_rank(presses, pivots, row),
    pivots.size <= 1 << 56
  claim every lamp in 0..model.width() {
    ranks_flip(model.wiring, essential, presses, lamp) == answers.pivots_flip(model, row, lamp)
  } by {
    parity.relist(
      pivots,
      model.width(),
      pivot => bit_of(row, pivot) and model.flips(model.switch_of(pivot), lamp),
      rank => holds(presses, rank) and wires.flips(model.wiring, item_at(essential, rank), lamp),
    )
  }
}

proof fn nothing_flips_off_board(
  wiring: [Wires],
  lamp_count: Int,
  essential: [Size],
  presses: [u64],
) {
  require wires.are_on_board(wiring, lamp_count)
  claim every lamp: Int {
    0 <= lamp < lamp_count or not ranks_flip(wiring, essential, presses, lamp)
  }
}

// `presses` has the essential switches that do what a redundant one does.
spec fn is_equivalent(model: Model, essential: [Size], presses: [u64], switch: Int) -> Bool {
  are_presses(presses, essential.size) and every lamp: Int {
    ranks_flip(model.wiring, essential, presses, lamp) == model.flips(switch, lamp)
  }
}

spec fn is_expansion(model: Model, pivots: [Size], presses: [u64], switch: Int) -> Bool {
  opaque

  is_by_rank(presses, pivots, answers.expanded_from(model, answers.row_of(model, switch), 0))
}

spec fn are_redundant(model: Model, switches: [Size]) -> Bool {
  every switch in switches { switch < model.wiring.size and not model.is_solved(switch) }
}

spec fn are_expansions(model: Model, pivots: [Size], rows: [List<u64>], switches: [Size]) -> Bool {
  rows.size == switches.size
    and every at, row in rows { is_expansion(model, pivots, row, switches[at]) }
}

proof fn expansion_is_equivalent(
  model: Model,
  essential: [Size],
  pivots: [Size],
  presses: [u64],
  switch: Int,
) {
  require model.is_finished(),
    are_ranks(model, essential, pivots, model.wiring.size),
    pivots.size <= 1 << 56
  require wires.are_on_board(model.wiring, model.lamp_count), model.lamp_count <= model.width()
  require 0 <= switch < model.wiring.size,
    not model.is_solved(switch),
    is_expansion(model, pivots, presses, switch)
  claim is_equivalent(model, essential, presses, switch)

  terms = answers.row_of(model, switch)
  answers.redundant_row_has_terms(model, switch)
  answers.expansion_lights_terms(model, terms)
  ranks_flip_as_pivots(model, essential, pivots, presses, answers.expanded_from(model, terms, 0))
  nothing_flips_off_board(model.wiring, model.lamp_count, essential, presses)
}

spec fn is_effect(model: Model, essential: [Size], effect: Effect, switch: Int) -> Bool {
  match effect {
    :essential(rank) => essential.get(rank) is some(own) and own == switch
    :redundant(presses) =>
      not model.is_solved(switch) and is_equivalent(model, essential, presses, switch)
  }
}

spec fn are_parity_sets(model: Model, sets: [ParitySet]) -> Bool {
  every set in sets {
    set.lamp < model.width()
      and not model.is_pivot(set.lamp)
      and answers.is_parity_set(model, set.members, set.lamp)
  }
}

spec fn cover_all_lamps(model: Model, sets: [ParitySet]) -> Bool {
  every lamp in 0..model.lamp_count {
    model.is_pivot(lamp) or any set in sets { set.lamp == lamp }
  }
}
