// Why a step that was planned from the model's rows fits it, and does to a strip what it does
// there.

part of step

// The candidates are the rows of the unsolved switches, in one word.
pub spec fn are_candidates(candidates: [Target], model: Model, word: Int) -> Bool {
  every switch: Size {
    every bit in 0..64 {
      has_bit(picks_for(candidates, switch), bit)
        == (not model.is_solved(switch) and model.cell(switch, word * 64 + bit))
    }
  }
}

pub proof fn planned_step_fits(step: Step, candidates: [Target], model: Model) {
  require step.is_planned_from(candidates), are_candidates(candidates, model, step.word)
  require model.is_sound_before(step.word), step.word < model.words, model.wiring.size <= 1 << 56
  claim step.fits(model)

  plan = step.plan()
  first = plan.word * 64
  prove every bit in 0..64 {
    if has_bit(plan.mask, bit) {
      plan.switches[bit] < model.wiring.size and not model.is_solved(plan.switches[bit])
    }
  } by {
    picks = picks_for(candidates, plan.switches[bit])
    prove substituted(plan, picks, bit) == has_bit(plan.mask, bit) or not has_bit(plan.mask, bit)
    if plan.switches[bit] >= model.wiring.size or model.is_solved(plan.switches[bit]) {
      parity.nothing(64, lamp => has_bit(picks, lamp) and solved_bit(plan, lamp, bit))
    }
  }

  prove every bit in 0..64 {
    every other in 0..64 {
      if has_bit(plan.mask, bit) and has_bit(plan.mask, other) {
        plan.mixed(model, bit, first + other) == (bit == other)
          and odd(
            64,
            each => model.cell(plan.switch_of(bit), first + each) and plan.takes(each, other),
          ) == (bit == other)
      }
    }
  } by {
    mixed_is_solved(plan, candidates, model, bit, other)
    if has_bit(plan.mask, bit) and has_bit(plan.mask, other) {
      picks = picks_for(candidates, plan.switches[bit])
      prove substituted(plan, picks, other) == (bit == other)
      parity.same(
        64,
        each => model.cell(plan.switch_of(bit), first + each) and plan.takes(each, other),
        lamp => has_bit(picks, lamp) and solved_bit(plan, lamp, other),
      )
    }
  }

  prove every switch in 0..model.wiring.size {
    every lamp in first..first + 64 {
      if plan.is_ahead(lamp) and not model.is_solved(switch) {
        not plan.next_factor(model, switch, lamp)
      }
    }
  } by {
    if plan.is_ahead(lamp) and not model.is_solved(switch) {
      nothing_is_left(plan, candidates, model, switch, lamp - first)
    }
  }

  prove every switch in 0..model.wiring.size {
    every other in 0..64 {
      if plan.uses(model, switch, other) and not model.is_solved(switch) {
        plan.switch_of(other) <= switch
      }
    }
  } by {
    if plan.uses(model, switch, other) and not model.is_solved(switch) {
      only_earlier_are_used(plan, candidates, model, switch, other)
    }
  }
}

proof fn only_earlier_are_used(
  plan: Plan,
  candidates: [Target],
  model: Model,
  switch: Size,
  other: Int,
) {
  require has_planned(plan, candidates, candidates.size),
    are_candidates(candidates, model, plan.word),
    plan.is_within(model),
    model.has_no_stray_bits()
  require switch < model.wiring.size, not model.is_solved(switch), plan.uses(model, switch, other)
  claim plan.switch_of(other) <= switch

  picks = picks_for(candidates, switch)

  parity.same(
    64,
    bit => model.factor(switch, plan.word * 64 + bit) and plan.takes(bit, other),
    lamp => has_bit(picks, lamp) and solved_bit(plan, lamp, other),
  )
  if picks == 0 {
    parity.nothing(64, lamp => has_bit(picks, lamp) and solved_bit(plan, lamp, other))
  }
}

proof fn mixed_is_solved(plan: Plan, candidates: [Target], model: Model, bit: Int, column: Int) {
  require are_inverse(plan, candidates),
    are_candidates(candidates, model, plan.word),
    plan.is_within(model)
  require 0 <= bit < 64, 0 <= column < 64
  claim plan.mixed(model, bit, plan.word * 64 + column)
      == ((bit == column) != (not has_bit(plan.mask, column) and solved_bit(plan, bit, column)))
    or not has_bit(plan.mask, bit)

  lamp = plan.word * 64 + column
  if has_bit(plan.mask, bit) {
    prove restored(plan, candidates, bit, column) == (bit == column)
    parity.add(
      64,
      other => solved_bit(plan, bit, other) and first_bit(plan, candidates, other, column),
      other => plan.takes(bit, other) and model.cell(plan.switch_of(other), lamp),
      other => other == column and not has_bit(plan.mask, column) and solved_bit(plan, bit, column),
    )
    parity.only(
      column,
      64,
      other => other == column and not has_bit(plan.mask, column) and solved_bit(plan, bit, column),
    )
  }
}

proof fn nothing_is_left(
  plan: Plan,
  candidates: [Target],
  model: Model,
  switch: Size,
  column: Int,
) {
  require has_planned(plan, candidates, candidates.size),
    are_candidates(candidates, model, plan.word),
    plan.is_within(model),
    model.has_no_stray_bits()
  require switch < model.wiring.size,
    not model.is_solved(switch),
    0 <= column < 64,
    not has_bit(plan.mask, column)
  claim not plan.next_factor(model, switch, plan.word * 64 + column)

  first = plan.word * 64
  picks = picks_for(candidates, switch)

  prove every bit in 0..64 {
    solved_bit(plan, bit, column) == (plan.mixed(model, bit, first + column) != (bit == column))
  } by {
    mixed_is_solved(plan, candidates, model, bit, column)
  }

  prove not substituted(plan, picks, column) by {
    if picks == 0 {
      parity.nothing(64, lamp => has_bit(picks, lamp) and solved_bit(plan, lamp, column))
    }
  }

  parity.add(
    64,
    lamp => has_bit(picks, lamp) and solved_bit(plan, lamp, column),
    bit => model.factor(switch, first + bit) and plan.mixed(model, bit, first + column),
    bit => bit == column and has_bit(picks, column),
  )
  parity.only(column, 64, bit => bit == column and has_bit(picks, column))
}

// How far `Step.apply` has got.
spec type Stage = before | mixed | cleared | recorded

spec fn has_reached(stage: Stage, lines: [Line], plan: Plan, model: Model, at: Int) -> Bool {
  lines.size == model.wiring.size and every switch in 0..lines.size {
    every bit in 0..line_bits {
      holds_in(lines, switch, bit) == cell_at(stage, plan, model, switch, at * line_bits + bit)
    }
  }
}

spec fn cell_at(stage: Stage, plan: Plan, model: Model, switch: Int, lamp: Int) -> Bool {
  pivot = plan.bit_for(switch)
  match stage {
    :before => model.cell(switch, lamp)
    :mixed => if pivot >= 0 { plan.mixed(model, pivot, lamp) } else { model.cell(switch, lamp) }
    :cleared => if pivot >= 0 {
      plan.mixed(model, pivot, lamp)
    } else {
      plan.next_cell(model, switch, lamp)
    }
    :recorded => plan.next_cell(model, switch, lamp)
  }
}

spec fn are_pivot_lines(sources: [Line], plan: Plan, model: Model, at: Int) -> Bool {
  every pivot in 0..64 {
    every bit in 0..line_bits {
      holds_in(sources, pivot, bit) == model.cell(plan.switch_of(pivot), at * line_bits + bit)
    }
  }
}

spec fn are_lines_ahead(sources: [Line], plan: Plan, model: Model, at: Int) -> Bool {
  every pivot in 0..64 {
    every bit in 0..line_bits {
      lamp = at * line_bits + bit
      holds_in(sources, pivot, bit) == (plan.is_ahead(lamp) and plan.mixed(model, pivot, lamp))
    }
  }
}

proof fn blank_lines_change_nothing(step: Step, model: Model, strip: Strip, at: Int) {
  require step.fits(model), strip.shows(model, at)
  require every pivot in 0..64 {
    every bit in 0..line_bits {
      not model.cell(step.plan().switch_of(pivot), at * line_bits + bit)
    }
  }

  claim strip.shows(step.plan().after(model), at)

  plan = step.plan()
  unfold plan.eliminates(model)
  prove every switch in 0..model.wiring.size {
    every bit in 0..line_bits {
      plan.next_cell(model, switch, at * line_bits + bit)
        == model.cell(switch, at * line_bits + bit)
    }
  } by {
    lamp = at * line_bits + bit
    plan.blank_column_is_kept(model, lamp)
  }

  prove every switch in 0..model.wiring.size {
    every bit in 0..line_bits {
      plan.after(model).cell(switch, at * line_bits + bit)
        == model.cell(switch, at * line_bits + bit)
    }
  }
}

proof fn mixing_is_added(
  step: Step,
  model: Model,
  at: Int,
  before: [Line],
  lines: [Line],
  sources: [Line],
) {
  require step.fits(model),
    has_reached(:before, before, step.plan(), model, at),
    are_pivot_lines(sources, step.plan(), model, at)
  require lines.size == before.size, sums.are_added(lines, before, step.mixing.list, sources)
  claim has_reached(:mixed, lines, step.plan(), model, at)

  plan = step.plan()
  prove every switch in 0..lines.size {
    every bit in 0..line_bits {
      holds_in(lines, switch, bit) == cell_at(:mixed, plan, model, switch, at * line_bits + bit)
    }
  } by {
    pivot = plan.bit_for(switch)
    picks = picks_for(step.mixing.list, switch)
    lamp = at * line_bits + bit
    if pivot >= 0 {
      prove picks == mixing_of(plan, pivot).picks

      parity.add(
        64,
        source => has_bit(picks, source) and holds_in(sources, source, bit),
        other => plan.takes(pivot, other) and model.cell(plan.switch_of(other), lamp),
        other => other == pivot and model.cell(switch, lamp),
      )
      parity.only(pivot, 64, other => other == pivot and model.cell(switch, lamp))
    } else {
      prove picks == 0
    }
  }
}

proof fn others_get_their_sums(step: Step, model: Model, at: Int, sources: [Line]) {
  require step.fits(model),
    are_lines_ahead(sources, step.plan(), model, at),
    0 <= at < model.words / line_words,
    model.wiring.size <= 1 << 56

  plan = step.plan()
  claim every switch in 0..model.wiring.size {
    every bit in 0..line_bits {
      lamp = at * line_bits + bit
      sums.picked_sum(picks_for(step.others.targets.list, switch), sources, bit)
        == (cell_at(:mixed, plan, model, switch, lamp)
          != cell_at(:cleared, plan, model, switch, lamp))
    }
  } by {
    lamp = at * line_bits + bit
    picks = picks_for(step.others.targets.list, switch)
    if plan.bit_for(switch) < 0 and not model.is_solved(switch) and plan.is_ahead(lamp) {
      parity.same(
        64,
        source => has_bit(picks, source) and holds_in(sources, source, bit),
        pivot => model.factor(switch, plan.word * 64 + pivot) and plan.mixed(model, pivot, lamp),
      )
    } else {
      parity.nothing(64, source => has_bit(picks, source) and holds_in(sources, source, bit))
    }
  }
}
