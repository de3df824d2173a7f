// Why a step keeps each unsolved row a sum of its own switch and earlier, solved ones.

part of plan

// What's added to a switch is the sum of the first rows of the pivots that it uses.
proof fn added_is_used(plan: Plan, model: Model, switch: Int, lamp: Int) {
  claim odd(
    64,
    other => plan.uses(model, switch, other) and model.cell(plan.switch_of(other), lamp),
  ) == plan.added(model, switch, lamp)

  parity.weigh_sum(
    64,
    64,
    bit => model.factor(switch, plan.word * 64 + bit),
    (bit, other) => plan.takes(bit, other),
    other => model.cell(plan.switch_of(other), lamp),
    other => plan.uses(model, switch, other) and model.cell(plan.switch_of(other), lamp),
    bit => model.factor(switch, plan.word * 64 + bit) and plan.mixed(model, bit, lamp),
  )
}

proof fn what_is_left(plan: Plan, model: Model, switch: Int, lamp: Int) {
  require plan.fits(model), 0 <= switch < model.wiring.size, 0 <= lamp < model.width()
  claim plan.after(model).is_left(switch, lamp)
    == (model.is_left(switch, lamp) != odd(
      64,
      other => plan.uses(model, switch, other) and model.is_left(plan.switch_of(other), lamp),
    ))

  first = plan.word * 64
  if lamp < first {
    parity.nothing(
      64,
      other => plan.uses(model, switch, other) and model.is_left(plan.switch_of(other), lamp),
    )
  } else {
    parity.same(
      64,
      other => plan.uses(model, switch, other) and model.is_left(plan.switch_of(other), lamp),
      other => plan.uses(model, switch, other) and model.cell(plan.switch_of(other), lamp),
    )
    added_is_used(plan, model, switch, lamp)
    if not plan.is_ahead(lamp) {
      parity.only(
        lamp - first,
        64,
        bit => model.factor(switch, plan.word * 64 + bit) and plan.mixed(model, bit, lamp),
      )
    }
  }
}

proof fn parts_still_add_up(plan: Plan, model: Model, switch: Int, lamp: Int) {
  require plan.fits(model),
    0 <= switch < model.wiring.size,
    0 <= lamp < model.width(),
    not model.is_solved(switch)

  next = plan.after(model)
  claim next.is_left(switch, lamp) == next.parts_flip(switch, lamp)

  count = model.wiring.size
  what_is_left(plan, model, switch, lamp)
  unfold model.keeps_order()

  parity.weigh_sum(
    64,
    count,
    other => plan.uses(model, switch, other),
    (other, part) => model.has_part(plan.switch_of(other), part),
    part => model.flips(part, lamp),
    part => plan.adds_part(model, switch, part) and model.flips(part, lamp),
    other => plan.uses(model, switch, other) and model.is_left(plan.switch_of(other), lamp),
  )
  parity.add(
    count,
    part => next.has_part(switch, part) and next.flips(part, lamp),
    part => model.has_part(switch, part) and model.flips(part, lamp),
    part => plan.adds_part(model, switch, part) and model.flips(part, lamp),
  )
}

proof fn parts_stay_earlier(plan: Plan, model: Model, switch: Int, part: Int) {
  require plan.fits(model),
    0 <= switch < model.wiring.size,
    0 <= part < model.wiring.size,
    not plan.after(model).is_solved(switch)
  claim plan.after(model).is_in_order(switch, part)

  if part >= switch or not plan.after(model).is_solved(part) {
    parity.nothing(
      64,
      other => plan.uses(model, switch, other) and model.has_part(plan.switch_of(other), part),
    )
  }
}

proof fn order_is_kept(plan: Plan, model: Model) {
  require plan.fits(model)
  claim plan.after(model).keeps_order()

  next = plan.after(model)
  prove every switch in 0..model.wiring.size {
    every lamp in 0..model.width() {
      next.is_solved(switch) or next.is_left(switch, lamp) == next.parts_flip(switch, lamp)
    }
  } by {
    if not next.is_solved(switch) { parts_still_add_up(plan, model, switch, lamp) }
  }

  prove every switch in 0..model.wiring.size {
    every part in 0..model.wiring.size { next.is_solved(switch) or next.is_in_order(switch, part) }
  } by {
    if not next.is_solved(switch) { parts_stay_earlier(plan, model, switch, part) }
  }
}
