// Why `expanded_from` finds the switches that light some terms, and why no others would.

part of answers

pub proof fn expansion_has_only_pivots(model: Model, terms: [Bool], word: Int) {
  require model.is_finished(), has_only_pivots(model, terms), word >= 0
  decreases model.words - word
  claim has_only_pivots(model, expanded_from(model, terms, word))

  if word < model.words {
    expansion_has_only_pivots(model, terms, word + 1)
    row = expanded_from(model, terms, word + 1)
    prove every lamp in 0..min(word * 64, model.width()) {
      model.is_pivot(lamp) or not picked_rows(model, row, word, lamp)
    }
  }
}

// What a column stands for, partway through `expanded_from`.
spec fn while_expanding(model: Model, word: Int, column: Int, lamp: Int) -> Bool {
  if column < word * 64 {
    model.reduced(column, lamp)
  } else {
    model.flips(model.switch_of(column), lamp)
  }
}

// The switches that a pivot takes light its reduced equation, and the earlier ones that it marks.
proof fn taken_switches_add_up(model: Model, word: Int, bit: Int, lamp: Int) {
  require model.is_finished(),
    0 <= word < model.words,
    0 <= bit < 64,
    0 <= lamp < model.width(),
    model.is_pivot(word * 64 + bit)

  pivot = word * 64 + bit
  claim odd(
    64,
    other => model.takes(word, bit, other)
      and model.flips(model.switch_of(word * 64 + other), lamp),
  )
    == (model.reduced(pivot, lamp) != odd(
      model.width(),
      column => column < word * 64
        and model.cell(model.switch_of(pivot), column)
        and model.reduced(column, lamp),
    ))

  prove every column in 0..model.width() {
    odd(
      64,
      other => model.takes(word, bit, other)
        and model.factor(model.switch_of(word * 64 + other), column),
    ) == (column == pivot or (column < word * 64 and model.cell(model.switch_of(pivot), column)))
  }

  parity.weigh_sum(
    64,
    model.width(),
    other => model.takes(word, bit, other),
    (other, column) => model.factor(model.switch_of(word * 64 + other), column),
    column => model.reduced(column, lamp),
    column => (column == pivot
        or (column < word * 64 and model.cell(model.switch_of(pivot), column)))
      and model.reduced(column, lamp),
    other => model.takes(word, bit, other)
      and model.flips(model.switch_of(word * 64 + other), lamp),
  )
  parity.add(
    model.width(),
    column => (column == pivot
        or (column < word * 64 and model.cell(model.switch_of(pivot), column)))
      and model.reduced(column, lamp),
    column => column == pivot and model.reduced(pivot, lamp),
    column => column < word * 64
      and model.cell(model.switch_of(pivot), column)
      and model.reduced(column, lamp),
  )
  parity.only(pivot, model.width(), column => column == pivot and model.reduced(pivot, lamp))
}

// A pivot's reduced equation is its own switch and all that's behind it.
proof fn row_behind_adds_up(model: Model, word: Int, bit: Int, lamp: Int) {
  require model.is_finished(),
    0 <= word < model.words,
    0 <= bit < 64,
    0 <= lamp < model.width(),
    model.is_pivot(word * 64 + bit)

  pivot = word * 64 + bit
  claim model.reduced(pivot, lamp)
    == (model.flips(model.switch_of(pivot), lamp) != odd(
      model.width(),
      column => model.behind(word, bit, column) and while_expanding(model, word, column, lamp),
    ))

  taken_switches_add_up(model, word, bit, lamp)
  parity.add(
    model.width(),
    column => model.behind(word, bit, column) and while_expanding(model, word, column, lamp),
    column => column < word * 64
      and model.cell(model.switch_of(pivot), column)
      and model.reduced(column, lamp),
    column => column >= word * 64
      and model.behind(word, bit, column)
      and model.flips(model.switch_of(column), lamp),
  )
  parity.in_word(
    word,
    model.width(),
    column => column >= word * 64
      and model.behind(word, bit, column)
      and model.flips(model.switch_of(column), lamp),
    other => model.behind(word, bit, word * 64 + other)
      and model.flips(model.switch_of(word * 64 + other), lamp),
  )
  parity.add(
    64,
    other => model.behind(word, bit, word * 64 + other)
      and model.flips(model.switch_of(word * 64 + other), lamp),
    other => model.takes(word, bit, other)
      and model.flips(model.switch_of(word * 64 + other), lamp),
    other => other == bit and model.flips(model.switch_of(pivot), lamp),
  )
  parity.only(bit, 64, other => other == bit and model.flips(model.switch_of(pivot), lamp))
}

proof fn expanding_keeps_lamps(model: Model, terms: [Bool], word: Int, lamp: Int) {
  require model.is_finished(),
    has_only_pivots(model, terms),
    0 <= word <= model.words,
    0 <= lamp < model.width()
  decreases model.words - word
  claim odd(
    model.width(),
    column => bit_of(expanded_from(model, terms, word), column)
      and while_expanding(model, word, column, lamp),
  ) == terms_light(model, terms, lamp)

  after = expanded_from(model, terms, word)
  if word == model.words {
    parity.same(
      model.width(),
      column => bit_of(after, column) and while_expanding(model, word, column, lamp),
      column => bit_of(terms, column) and model.reduced(column, lamp),
    )
  } else {
    expanding_keeps_lamps(model, terms, word + 1, lamp)
    expansion_has_only_pivots(model, terms, word + 1)
    row = expanded_from(model, terms, word + 1)
    prove every column in 0..model.width() {
      bit_of(after, column)
        == (bit_of(row, column)
          != odd(64, bit => bit_of(row, word * 64 + bit) and model.behind(word, bit, column)))
    } by {
      picked_in_some(
        model,
        row,
        word,
        not model.is_ahead(word, column),
        column,
        bit => bit_of(row, word * 64 + bit) and model.behind(word, bit, column),
      )
    }

    prove every bit in 0..64 {
      if bit_of(row, word * 64 + bit) {
        model.reduced(word * 64 + bit, lamp)
          == (model.flips(model.switch_of(word * 64 + bit), lamp) != odd(
            model.width(),
            column => model.behind(word, bit, column)
              and while_expanding(model, word, column, lamp),
          ))
      }
    } by {
      if bit_of(row, word * 64 + bit) { row_behind_adds_up(model, word, bit, lamp) }
    }

    parity.substitute(
      word,
      model.width(),
      column => bit_of(row, column),
      column => bit_of(after, column),
      (bit, column) => model.behind(word, bit, column),
      column => while_expanding(model, word + 1, column, lamp),
      column => while_expanding(model, word, column, lamp),
    )
  }
}

pub proof fn expansion_lights_terms(model: Model, terms: [Bool]) {
  require model.is_finished(), has_only_pivots(model, terms)
  claim every lamp in 0..model.width() {
    pivots_flip(model, expanded_from(model, terms, 0), lamp) == terms_light(model, terms, lamp)
  } by {
    expanding_keeps_lamps(model, terms, 0, lamp)
    pivots = expanded_from(model, terms, 0)
    parity.same(
      model.width(),
      column => bit_of(pivots, column) and while_expanding(model, 0, column, lamp),
      pivot => bit_of(pivots, pivot) and model.flips(model.switch_of(pivot), lamp),
    )
  }
}

// A redundant switch's row has its terms.
pub proof fn redundant_row_has_terms(model: Model, switch: Int) {
  require model.is_finished(), 0 <= switch < model.wiring.size, not model.is_solved(switch)
  claim has_only_pivots(model, row_of(model, switch))
  claim every lamp in 0..model.width() {
    terms_light(model, row_of(model, switch), lamp) == model.flips(switch, lamp)
  } by {
    parity.same(
      model.width(),
      column => bit_of(row_of(model, switch), column) and model.reduced(column, lamp),
      column => model.factor(switch, column) and model.reduced(column, lamp),
    )
  }
}

// The switches of some pivots always flip something. Those of the last word have factors there that
// no others have, and those don't cancel, since they undo the mixing.
pub proof fn pivots_never_cancel(model: Model, pivots: [Bool]) {
  require model.is_finished(), has_only_pivots(model, pivots)
  require every lamp in 0..model.width() { not pivots_flip(model, pivots, lamp) }
  claim every pivot in 0..model.width() { not bit_of(pivots, pivot) }

  prove every lamp in 0..model.width() {
    not odd(
      model.width(),
      column => pressed_term(
        model,
        model.width(),
        pivot => switch_if_set(model, pivots, pivot),
        column,
      ) and model.reduced(column, lamp),
    )
  } by {
    pressed_terms_add_up(model, model.width(), pivot => switch_if_set(model, pivots, pivot), lamp)
    parity.same(
      model.width(),
      pivot => model.flips(switch_if_set(model, pivots, pivot), lamp),
      pivot => bit_of(pivots, pivot) and model.flips(model.switch_of(pivot), lamp),
    )
  }

  terms_never_cancel(
    model,
    column => pressed_term(
      model,
      model.width(),
      pivot => switch_if_set(model, pivots, pivot),
      column,
    ),
    model.words,
  )
  factors_never_cancel(model, pivots, 0)
}

spec fn switch_if_set(model: Model, pivots: [Bool], pivot: Int) -> Int {
  if bit_of(pivots, pivot) { model.switch_of(pivot) } else { -1 }
}

proof fn factors_never_cancel(model: Model, pivots: [Bool], word: Int) {
  require model.is_finished(), has_only_pivots(model, pivots), 0 <= word <= model.words
  require every column in 0..model.width() {
    not odd(model.width(), pivot => model.factor(switch_if_set(model, pivots, pivot), column))
  }

  decreases model.words - word
  claim every pivot in word * 64..model.width() { not bit_of(pivots, pivot) }

  if word < model.words {
    factors_never_cancel(model, pivots, word + 1)
    prove every each in 0..64 {
      not odd(
        64,
        bit => bit_of(pivots, word * 64 + bit)
          and model.factor(model.switch_of(word * 64 + bit), word * 64 + each),
      )
    } by {
      column = word * 64 + each

      parity.in_word(
        word,
        model.width(),
        pivot => model.factor(switch_if_set(model, pivots, pivot), column),
        bit => bit_of(pivots, word * 64 + bit)
          and model.factor(model.switch_of(word * 64 + bit), word * 64 + each),
      )
    }

    prove every pivot in word * 64..word * 64 + 64 { not bit_of(pivots, pivot) } by {
      other = pivot - word * 64
      prove every bit in 0..64 {
        if bit_of(pivots, word * 64 + bit) {
          odd(
            64,
            each => model.factor(model.switch_of(word * 64 + bit), word * 64 + each)
              and model.takes(word, each, other),
          ) == (bit == other)
        }
      }

      parity.weigh_sum(
        64,
        64,
        bit => bit_of(pivots, word * 64 + bit),
        (bit, each) => model.factor(model.switch_of(word * 64 + bit), word * 64 + each),
        each => model.takes(word, each, other),
        _ => false,
        bit => bit == other and bit_of(pivots, pivot),
      )
      parity.only(other, 64, bit => bit == other and bit_of(pivots, pivot))
    }
  }
}
