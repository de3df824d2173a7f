// What one step of the elimination does to the model, and why that keeps it sound. This is all for
// proofs, and is never compiled.

part proofs/order

import ./model { Model, table_of }
import ./parity { odd }

// A word's new pivots, each with its switch, and with the pivots whose rows add up to its new one.
pub spec data Plan { word: Int, mask: u64, switches: [Size; 64], solved: [u64; 64] }

pub spec fn Plan.switch_of(self, bit: Int) -> Int {
  if has_bit(@mask, bit) { @switches[bit] } else { -1 }
}

// The bit that a switch is the pivot of, or -1.
pub spec fn Plan.bit_for(self, switch: Int) -> Int {
  opaque

  claim result == -1 or (has_bit(@mask, result) and @switch_of(result) == switch)
  claim every bit in 0..64 {
    if has_bit(@mask, bit) and @switch_of(bit) == switch { result >= 0 }
  }

  range_list(0, 64).find_where(bit => has_bit(@mask, bit) and @switch_of(bit) == switch) else -1
}

pub spec fn Plan.takes(self, bit: Int, other: Int) -> Bool {
  has_bit(@mask, bit) and has_bit(@mask, other) and has_bit(@solved[bit], other)
}

pub spec fn Plan.is_ahead(self, lamp: Int) -> Bool {
  lamp >= @word * 64 and not has_bit(@mask, lamp - @word * 64)
}

// A pivot's row, once the pivots have been added to each other.
pub spec fn Plan.mixed(self, model: Model, bit: Int, lamp: Int) -> Bool {
  opaque

  claim if result { has_bit(@mask, bit) } by {
    if not has_bit(@mask, bit) {
      parity.nothing(64, other => @takes(bit, other) and model.cell(@switch_of(other), lamp))
    }
  }

  odd(64, other => @takes(bit, other) and model.cell(@switch_of(other), lamp))
}

// What's added to a switch's factors, to cancel its lamps that have become pivots.
pub spec fn Plan.added(self, model: Model, switch: Int, lamp: Int) -> Bool {
  opaque

  odd(64, bit => model.factor(switch, @word * 64 + bit) and @mixed(model, bit, lamp))
}

// Whether that has the row that a pivot's switch had before the mixing.
pub spec fn Plan.uses(self, model: Model, switch: Int, other: Int) -> Bool {
  opaque

  claim if result { has_bit(@mask, other) } by {
    if not has_bit(@mask, other) {
      parity.nothing(64, bit => model.factor(switch, @word * 64 + bit) and @takes(bit, other))
    }
  }

  odd(64, bit => model.factor(switch, @word * 64 + bit) and @takes(bit, other))
}

pub spec fn Plan.adds_part(self, model: Model, switch: Int, part: Int) -> Bool {
  odd(64, other => @uses(model, switch, other) and model.has_part(@switch_of(other), part))
}

pub spec fn Plan.next_factor(self, model: Model, switch: Int, lamp: Int) -> Bool {
  model.factor(switch, lamp) != (@is_ahead(lamp) and @added(model, switch, lamp))
}

pub spec fn Plan.next_cell(self, model: Model, switch: Int, lamp: Int) -> Bool {
  bit = @bit_for(switch)
  column = lamp - @word * 64
  if bit >= 0 {
    if has_bit(@mask, column) {
      @takes(bit, column) != (bit == column)
    } else {
      @mixed(model, bit, lamp)
    }
  } else if model.is_solved(switch) {
    model.cell(switch, lamp)
  } else {
    @next_factor(model, switch, lamp)
  }
}

pub spec fn Plan.after(self, model: Model) -> Model {
  opaque

  claim result.lamp_count == model.lamp_count
    and identical(result.wiring, model.wiring)
    and result.words == model.words
  claim every switch in 0..model.wiring.size {
    every lamp in 0..model.width() { result.cell(switch, lamp) == @next_cell(model, switch, lamp) }
  }

  claim every switch in 0..model.wiring.size {
    every lamp in 0..model.width() {
      result.factor(switch, lamp) == @next_factor(model, switch, lamp)
    }
  }

  claim every switch in 0..model.wiring.size {
    every part in 0..model.wiring.size {
      result.has_part(switch, part)
        == (model.has_part(switch, part) != @adds_part(model, switch, part))
    }
  }

  claim if @is_within(model) {
    every lamp in 0..model.width() { result.switch_of(lamp) == @next_switch(model, lamp) }
  }

  claim if @is_within(model) {
    every switch in 0..model.wiring.size { result.pivot_of(switch) == @next_pivot(model, switch) }
  }

  count = model.wiring.size
  Model {
    ..model,
    cells: table_of(count, model.width(), (switch, lamp) => @next_cell(model, switch, lamp)),
    factors: table_of(count, model.width(), (switch, lamp) => @next_factor(model, switch, lamp)),
    parts: table_of(
      count,
      count,
      (switch, part) => model.has_part(switch, part) != @adds_part(model, switch, part),
    ),
    switches: range_list(0, model.width()).map(lamp => @next_switch(model, lamp)),
    pivots: range_list(0, count).map(switch => @next_pivot(model, switch)),
  }
}

pub spec fn Plan.next_switch(self, model: Model, lamp: Int) -> Int {
  bit = lamp - @word * 64
  if has_bit(@mask, bit) { @switch_of(bit) } else { model.switch_of(lamp) }
}

pub spec fn Plan.next_pivot(self, model: Model, switch: Int) -> Int {
  if @bit_for(switch) >= 0 { @word * 64 + @bit_for(switch) } else { model.pivot_of(switch) }
}

// Each pivot has an unsolved switch of its own.
pub spec fn Plan.is_within(self, model: Model) -> Bool {
  0 <= @word < model.words and every bit in 0..64 {
    switch = @switch_of(bit)
    if has_bit(@mask, bit) {
      switch < model.wiring.size and not model.is_solved(switch) and @bit_for(switch) == bit
    }
  }
}

// The plan eliminates its word: each pivot is left with just its own lamp of the mask, the mixing
// can be undone, and no switch is left with a lamp that's outside the mask.
pub spec fn Plan.eliminates(self, model: Model) -> Bool {
  opaque

  first = @word * 64
  (every bit in 0..64 {
    every other in 0..64 {
      if has_bit(@mask, bit) and has_bit(@mask, other) {
        @mixed(model, bit, first + other) == (bit == other)
          and odd(64, each => model.cell(@switch_of(bit), first + each) and @takes(each, other))
            == (bit == other)
      }
    }
  })
    and every switch in 0..model.wiring.size {
      every lamp in first..first + 64 {
        if @is_ahead(lamp) and not model.is_solved(switch) { not @next_factor(model, switch, lamp) }
      }
    }
}

// No switch has a later one added to it.
pub spec fn Plan.is_in_order(self, model: Model) -> Bool {
  every switch in 0..model.wiring.size {
    every other in 0..64 {
      if @uses(model, switch, other) and not model.is_solved(switch) { @switch_of(other) <= switch }
    }
  }
}

pub spec fn Plan.fits(self, model: Model) -> Bool {
  model.is_sound_before(@word) and @is_within(model) and @eliminates(model) and @is_in_order(model)
}

pub proof fn step_is_sound(plan: Plan, model: Model) {
  require plan.fits(model)
  claim plan.after(model).is_sound_before(plan.word + 1)

  next = plan.after(model)
  pivots_stay_paired(plan, model)
  bits_stay_in_place(plan, model)
  order_is_kept(plan, model)
  prove every switch in 0..model.wiring.size {
    every lamp in 0..model.width() {
      next.flips(switch, lamp)
        == odd(next.width(), column => next.factor(switch, column) and next.reduced(column, lamp))
    }
  } by {
    wiring_is_kept(plan, model, switch, lamp)
  }

  prove every word in 0..model.words { next.records_mixing(word) and next.can_unmix(word) } by {
    if word == plan.word {
      mixing_is_recorded(plan, model)
    } else {
      other_mixing_is_kept(plan, model, word)
    }
  }
}

proof fn pivots_stay_paired(plan: Plan, model: Model) {
  require plan.is_within(model), model.pairs_pivots(), model.is_clear_before(plan.word)
  claim plan.after(model).pairs_pivots()
  claim every lamp in plan.word * 64 + 64..model.width() { not plan.after(model).is_pivot(lamp) }
}

// A step doesn't touch a switch that was solved before it.
proof fn solved_rows_are_kept(plan: Plan, model: Model) {
  require plan.is_within(model),
    model.pairs_pivots(),
    model.is_clear_before(plan.word),
    model.has_no_stray_bits()
  claim every switch in 0..model.wiring.size {
    every lamp in 0..model.width() {
      if model.is_solved(switch) {
        plan.after(model).cell(switch, lamp) == model.cell(switch, lamp)
          and plan.after(model).factor(switch, lamp) == model.factor(switch, lamp)
      }
    }
  } by {
    if model.is_solved(switch) {
      parity.nothing(
        64,
        bit => model.factor(switch, plan.word * 64 + bit) and plan.mixed(model, bit, lamp),
      )
    }
  }
}

// A new pivot's factors cancel everything that's ahead of it.
proof fn pivot_is_cleared(plan: Plan, model: Model, bit: Int, lamp: Int) {
  require plan.is_within(model),
    plan.eliminates(model),
    model.has_no_stray_bits(),
    has_bit(plan.mask, bit)
  claim plan.added(model, plan.switch_of(bit), lamp) == model.cell(plan.switch_of(bit), lamp)

  switch = plan.switch_of(bit)
  first = plan.word * 64
  unfold plan.eliminates(model)

  prove every other in 0..64 {
    odd(64, each => model.cell(switch, first + each) and plan.takes(each, other)) == (bit == other)
  } by {
    if not has_bit(plan.mask, other) {
      parity.nothing(64, each => model.cell(switch, first + each) and plan.takes(each, other))
    }
  }

  parity.weigh_sum(
    64,
    64,
    each => model.cell(switch, first + each),
    (each, other) => plan.takes(each, other),
    other => model.cell(plan.switch_of(other), lamp),
    other => other == bit and model.cell(switch, lamp),
    each => model.factor(switch, first + each) and plan.mixed(model, each, lamp),
  )
  parity.only(bit, 64, other => other == bit and model.cell(switch, lamp))
}

// A lamp that no unsolved switch has stays that way.
pub proof fn Plan.blank_column_is_kept(self, model: Model, lamp: Int) {
  require every bit in 0..64 { not model.cell(@switch_of(bit), lamp) }
  claim every bit in 0..64 { not @mixed(model, bit, lamp) }

  claim every switch in 0..model.wiring.size { not @added(model, switch, lamp) }
}

proof fn bits_stay_in_place(plan: Plan, model: Model) {
  require plan.fits(model)
  claim plan.after(model).has_no_stray_bits() and plan.after(model).is_clear_before(plan.word + 1)

  prove every switch in 0..model.wiring.size {
    every lamp in 0..model.width() { is_in_place(plan.after(model), plan.word + 1, switch, lamp) }
  } by {
    bit_stays_in_place(plan, model, switch, lamp)
  }
}

spec fn is_in_place(model: Model, word: Int, switch: Int, lamp: Int) -> Bool {
  model.is_in_place(switch, lamp)
    and (lamp >= word * 64 or model.is_pivot(lamp) or not model.factor(switch, lamp))
}

proof fn bit_stays_in_place(plan: Plan, model: Model, switch: Int, lamp: Int) {
  require plan.fits(model), 0 <= switch < model.wiring.size, 0 <= lamp < model.width()
  claim is_in_place(plan.after(model), plan.word + 1, switch, lamp)

  if not model.is_pivot(lamp) and (lamp >= model.lamp_count or lamp < plan.word * 64) {
    plan.blank_column_is_kept(model, lamp)
  }

  if model.is_solved(switch) {
    solved_rows_are_kept(plan, model)
  } else if plan.bit_for(switch) >= 0 {
    pivot_is_cleared(plan, model, plan.bit_for(switch), lamp)
  }
}

proof fn wiring_is_kept(plan: Plan, model: Model, switch: Int, lamp: Int) {
  require plan.fits(model), 0 <= switch < model.wiring.size, 0 <= lamp < model.width()

  next = plan.after(model)
  claim model.flips(switch, lamp)
    == odd(model.width(), column => next.factor(switch, column) and next.reduced(column, lamp))

  first = plan.word * 64
  prove every column in 0..model.width() {
    next.reduced(column, lamp)
      == (model.reduced(column, lamp)
        != (plan.is_ahead(lamp) and plan.mixed(model, column - first, lamp)))
  }

  prove every bit in 0..64 {
    odd(
      model.width(),
      column => (plan.is_ahead(column) and plan.mixed(model, bit, column))
        and next.reduced(column, lamp),
    ) == (plan.is_ahead(lamp) and plan.mixed(model, bit, lamp))
  } by {
    parity.only(
      lamp,
      model.width(),
      column => (plan.is_ahead(column) and plan.mixed(model, bit, column))
        and next.reduced(column, lamp),
    )
  }

  prove every column in 0..model.width() {
    next.factor(switch, column)
      == (model.factor(switch, column) != odd(
        64,
        bit => model.factor(switch, first + bit)
          and (plan.is_ahead(column) and plan.mixed(model, bit, column)),
      ))
  } by {
    if plan.is_ahead(column) {
      parity.same(
        64,
        bit => model.factor(switch, first + bit)
          and (plan.is_ahead(column) and plan.mixed(model, bit, column)),
        bit => model.factor(switch, first + bit) and plan.mixed(model, bit, column),
      )
    } else {
      parity.nothing(
        64,
        bit => model.factor(switch, first + bit)
          and (plan.is_ahead(column) and plan.mixed(model, bit, column)),
      )
    }
  }

  parity.substitute(
    plan.word,
    model.width(),
    column => model.factor(switch, column),
    column => next.factor(switch, column),
    (bit, column) => plan.is_ahead(column) and plan.mixed(model, bit, column),
    column => model.reduced(column, lamp),
    column => next.reduced(column, lamp),
  )
}

proof fn takes_are_recorded(plan: Plan, model: Model) {
  require plan.is_within(model), model.is_clear_before(plan.word)
  claim every bit in 0..64 {
    plan.after(model).switch_of(plan.word * 64 + bit) == plan.switch_of(bit)
  }

  claim every bit in 0..64 {
    every other in 0..64 {
      plan.after(model).takes(plan.word, bit, other) == plan.takes(bit, other)
    }
  }
}

proof fn mixing_is_recorded(plan: Plan, model: Model) {
  require plan.fits(model)
  claim plan.after(model).records_mixing(plan.word) and plan.after(model).can_unmix(plan.word)

  next = plan.after(model)
  word = plan.word
  takes_are_recorded(plan, model)
  prove every bit in 0..64 {
    every column in 0..model.width() {
      next.factor(plan.switch_of(bit), column)
        == (not plan.is_ahead(column) and model.cell(plan.switch_of(bit), column))
    }
  } by {
    if has_bit(plan.mask, bit) { pivot_is_cleared(plan, model, bit, column) }
  }

  unfold plan.eliminates(model)
  prove every bit in 0..64 {
    every column in 0..model.width() { next.has_recorded(word, bit, column) }
  } by {
    if plan.is_ahead(column) {
      parity.nothing(
        64,
        other => next.takes(word, bit, other)
          and next.factor(next.switch_of(word * 64 + other), column),
      )
    } else {
      parity.same(
        64,
        other => next.takes(word, bit, other)
          and next.factor(next.switch_of(word * 64 + other), column),
        other => plan.takes(bit, other) and model.cell(plan.switch_of(other), column),
      )
      unfold plan.mixed(model, bit, column)
      if column >= word * 64 and has_bit(plan.mask, bit) {
        prove plan.mixed(model, bit, word * 64 + (column - word * 64))
          == (bit == column - word * 64)
      }
    }
  }

  prove every bit in 0..64 {
    every other in 0..64 { next.unmixes(word, bit, other) }
  } by {
    if has_bit(plan.mask, other) {
      parity.same(
        64,
        each => next.factor(next.switch_of(word * 64 + bit), word * 64 + each)
          and next.takes(word, each, other),
        each => model.cell(plan.switch_of(bit), word * 64 + each) and plan.takes(each, other),
      )
    } else {
      parity.nothing(
        64,
        each => next.factor(next.switch_of(word * 64 + bit), word * 64 + each)
          and next.takes(word, each, other),
      )
    }
  }
}

proof fn other_mixing_is_kept(plan: Plan, model: Model, word: Int) {
  require plan.fits(model), 0 <= word < model.words, word != plan.word
  claim plan.after(model).records_mixing(word) and plan.after(model).can_unmix(word)

  next = plan.after(model)
  solved_rows_are_kept(plan, model)
  prove every bit in 0..64 {
    next.switch_of(word * 64 + bit) == model.switch_of(word * 64 + bit)
  }

  prove every bit in 0..64 {
    every column in 0..model.width() {
      switch = model.switch_of(word * 64 + bit)
      next.cell(switch, column) == model.cell(switch, column)
        and next.factor(switch, column) == model.factor(switch, column)
    }
  }

  prove every bit in 0..64 {
    every column in 0..model.width() { next.has_recorded(word, bit, column) }
  } by {
    prove model.has_recorded(word, bit, column)
  }

  prove every bit in 0..64 {
    every other in 0..64 { next.unmixes(word, bit, other) }
  } by {
    prove model.unmixes(word, bit, other)
  }
}
