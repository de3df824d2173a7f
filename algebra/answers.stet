// What a finished model says about a position. This is all for proofs, and is never compiled.
//
// A position's *terms* are the columns whose reduced equations add up to it. It has just one set of
// them, and can be solved if they're all pivots.

part proofs/expansion

import ./bits
import ./model { Model }
import ./parity { bit_of, odd }

pub spec fn row_where(size: Int, is_set: fn(Int) -> Bool) -> List<Bool> {
  opaque

  claim every at in 0..size { bit_of(result, at) == is_set(at) }

  range_list(0, size).map(at => is_set(at))
}

pub spec fn unpacked(row: [u64]) -> List<Bool> {
  opaque

  claim every at in 0..row.size * 64 { bit_of(result, at) == bits.holds(row, at) }

  row_where(row.size * 64, at => bits.holds(row, at))
}

pub spec fn packs(packed: [u64], row: [Bool]) -> Bool {
  every at in 0..packed.size * 64 { bits.holds(packed, at) == bit_of(row, at) }
}

pub spec fn row_of(model: Model, switch: Int) -> List<Bool> {
  row_where(model.width(), lamp => model.cell(switch, lamp))
}

// One bit of the sum of the rows of a word's pivots, for those that `row` marks.
pub spec fn picked_rows(model: Model, row: [Bool], word: Int, lamp: Int) -> Bool {
  opaque

  odd(
    64,
    bit => bit_of(row, word * 64 + bit) and model.cell(model.switch_of(word * 64 + bit), lamp),
  )
}

// A position, once the words before this one have been rewritten as terms.
pub spec fn reduced_before(model: Model, lit: [Bool], word: Int) -> List<Bool> {
  opaque

  if word <= 0 { return lit }
  row = reduced_before(model, lit, word - 1)
  row_where(
    model.width(),
    lamp => bit_of(row, lamp)
      != (model.is_ahead(word - 1, lamp) and picked_rows(model, row, word - 1, lamp)),
  )
}

pub spec fn has_term(model: Model, lit: [Bool], column: Int) -> Bool {
  bit_of(reduced_before(model, lit, model.words), column)
}

pub spec fn is_spanned(model: Model, lit: [Bool]) -> Bool {
  has_only_pivots(model, reduced_before(model, lit, model.words))
}

pub spec fn has_only_pivots(model: Model, row: [Bool]) -> Bool {
  every column in 0..model.width() {
    if bit_of(row, column) { model.is_pivot(column) }
  }
}

// Some terms, once this word and the later ones have been rewritten as the pivots' switches.
pub spec fn expanded_from(model: Model, terms: [Bool], word: Int) -> List<Bool> {
  opaque

  decreases model.words - word

  if word >= model.words { return terms }
  row = expanded_from(model, terms, word + 1)
  row_where(
    model.width(),
    lamp => bit_of(row, lamp)
      != (not model.is_ahead(word, lamp) and picked_rows(model, row, word, lamp)),
  )
}

// Whether the reduced equations of some terms light a lamp.
pub spec fn terms_light(model: Model, terms: [Bool], lamp: Int) -> Bool {
  odd(model.width(), column => bit_of(terms, column) and model.reduced(column, lamp))
}

// Whether the switches of some pivots flip a lamp.
pub spec fn pivots_flip(model: Model, pivots: [Bool], lamp: Int) -> Bool {
  odd(model.width(), pivot => bit_of(pivots, pivot) and model.flips(model.switch_of(pivot), lamp))
}

// Both substitutions add the rows of a word's pivots, in just some of the columns.
pub proof fn picked_in_some(
  model: Model,
  row: [Bool],
  word: Int,
  is_kept: Bool,
  lamp: Int,
  part: fn(Int) -> Bool,
) {
  require every bit in 0..64 {
    part(bit)
      == (is_kept
        and bit_of(row, word * 64 + bit)
        and model.cell(model.switch_of(word * 64 + bit), lamp))
  }

  claim odd(64, part) == (is_kept and picked_rows(model, row, word, lamp))

  if is_kept {
    parity.same(
      64,
      part,
      bit => bit_of(row, word * 64 + bit) and model.cell(model.switch_of(word * 64 + bit), lamp),
    )
  }
}

// What a column stands for, partway through `reduced_before`.
spec fn while_reducing(model: Model, word: Int, column: Int, lamp: Int) -> Bool {
  if column < word * 64 { model.reduced(column, lamp) } else { column == lamp }
}

proof fn reducing_keeps_lamps(model: Model, lit: [Bool], word: Int, lamp: Int) {
  require 0 <= word <= model.words, 0 <= lamp < model.width()
  decreases word
  claim odd(
    model.width(),
    column => bit_of(reduced_before(model, lit, word), column)
      and while_reducing(model, word, column, lamp),
  ) == bit_of(lit, lamp)

  after = reduced_before(model, lit, word)
  if word == 0 {
    parity.only(
      lamp,
      model.width(),
      column => bit_of(reduced_before(model, lit, word), column)
        and while_reducing(model, word, column, lamp),
    )
  } else {
    last = word - 1
    reducing_keeps_lamps(model, lit, last, lamp)
    row = reduced_before(model, lit, last)
    prove every column in 0..model.width() {
      bit_of(after, column)
        == (bit_of(row, column)
          != odd(64, bit => bit_of(row, last * 64 + bit) and model.ahead(last, bit, column)))
    } by {
      picked_in_some(
        model,
        row,
        last,
        model.is_ahead(last, column),
        column,
        bit => bit_of(row, last * 64 + bit) and model.ahead(last, bit, column),
      )
    }

    prove every bit in 0..64 {
      odd(
        model.width(),
        column => model.ahead(last, bit, column) and while_reducing(model, word, column, lamp),
      ) == model.ahead(last, bit, lamp)
    } by {
      parity.only(
        lamp,
        model.width(),
        column => model.ahead(last, bit, column) and while_reducing(model, word, column, lamp),
      )
    }

    parity.substitute(
      last,
      model.width(),
      column => bit_of(reduced_before(model, lit, last), column),
      column => bit_of(reduced_before(model, lit, word), column),
      (bit, column) => model.ahead(last, bit, column),
      column => while_reducing(model, last, column, lamp),
      column => while_reducing(model, word, column, lamp),
    )
  }
}

pub proof fn terms_add_up(model: Model, lit: [Bool]) {
  require model.words >= 0
  claim every lamp in 0..model.width() {
    terms_light(model, reduced_before(model, lit, model.words), lamp) == bit_of(lit, lamp)
  } by {
    reducing_keeps_lamps(model, lit, model.words, lamp)
    parity.same(
      model.width(),
      column => bit_of(reduced_before(model, lit, model.words), column)
        and while_reducing(model, model.words, column, lamp),
      column => bit_of(reduced_before(model, lit, model.words), column)
        and model.reduced(column, lamp),
    )
  }
}

// Later words don't change the terms that have been found.
pub proof fn terms_are_settled(model: Model, lit: [Bool], word: Int) {
  require 0 <= word <= model.words
  decreases model.words - word
  claim every column in 0..word * 64 {
    has_term(model, lit, column) == bit_of(reduced_before(model, lit, word), column)
  }

  if word < model.words { terms_are_settled(model, lit, word + 1) }
}

// No reduced equations cancel out, since the first of them has a lamp that the others lack.
proof fn terms_never_cancel(model: Model, terms: fn(Int) -> Bool, word: Int) {
  require 0 <= word <= model.words
  require every lamp in 0..model.width() {
    not odd(model.width(), column => terms(column) and model.reduced(column, lamp))
  }

  decreases word
  claim every column in 0..word * 64 { not terms(column) }

  if word > 0 {
    terms_never_cancel(model, terms, word - 1)
    prove every lamp in word * 64 - 64..word * 64 {
      if model.is_pivot(lamp) { not terms(lamp) }
    } by {
      if model.is_pivot(lamp) {
        parity.only(lamp, model.width(), column => terms(column) and model.reduced(column, lamp))
      }
    }
  }
}

// One term of the lamps that some presses flip. `switch_at` is -1 for a press that isn't made.
spec fn pressed_term(model: Model, count: Int, switch_at: fn(Int) -> Int, column: Int) -> Bool {
  odd(count, at => model.factor(switch_at(at), column))
}

proof fn pressed_terms_add_up(model: Model, count: Int, switch_at: fn(Int) -> Int, lamp: Int) {
  require model.is_finished(), 0 <= lamp < model.width()
  claim odd(
    model.width(),
    column => pressed_term(model, count, switch_at, column) and model.reduced(column, lamp),
  ) == odd(count, at => model.flips(switch_at(at), lamp))
  decreases count

  if count <= 0 {
    parity.nothing(
      model.width(),
      column => pressed_term(model, count, switch_at, column) and model.reduced(column, lamp),
    )
  } else {
    pressed_terms_add_up(model, count - 1, switch_at, lamp)
    factors_add_up(model, switch_at(count - 1), lamp)
    parity.add(
      model.width(),
      column => pressed_term(model, count, switch_at, column) and model.reduced(column, lamp),
      column => pressed_term(model, count - 1, switch_at, column) and model.reduced(column, lamp),
      column => model.factor(switch_at(count - 1), column) and model.reduced(column, lamp),
    )
  }
}

proof fn factors_add_up(model: Model, switch: Int, lamp: Int) {
  require model.is_finished(), 0 <= lamp < model.width()
  claim odd(model.width(), column => model.factor(switch, column) and model.reduced(column, lamp))
    == model.flips(switch, lamp)
}

// A position that any presses make has only pivots for terms.
pub proof fn pressed_is_spanned(model: Model, lit: [Bool], count: Int, switch_at: fn(Int) -> Int) {
  require model.is_finished()
  require every lamp in 0..model.width() {
    bit_of(lit, lamp) == odd(count, at => model.flips(switch_at(at), lamp))
  }

  claim is_spanned(model, lit)

  terms_add_up(model, lit)
  prove every lamp in 0..model.width() {
    not odd(
      model.width(),
      column => (has_term(model, lit, column) != pressed_term(model, count, switch_at, column))
        and model.reduced(column, lamp),
    )
  } by {
    pressed_terms_add_up(model, count, switch_at, lamp)
    parity.add(
      model.width(),
      column => (has_term(model, lit, column) != pressed_term(model, count, switch_at, column))
        and model.reduced(column, lamp),
      column => bit_of(reduced_before(model, lit, model.words), column)
        and model.reduced(column, lamp),
      column => pressed_term(model, count, switch_at, column) and model.reduced(column, lamp),
    )
  }

  terms_never_cancel(
    model,
    column => has_term(model, lit, column) != pressed_term(model, count, switch_at, column),
    model.words,
  )
  prove every column in 0..model.width() {
    model.is_pivot(column) or not has_term(model, lit, column)
  } by {
    if not model.is_pivot(column) {
      parity.nothing(count, at => model.factor(switch_at(at), column))
    }
  }
}

// A position has no terms beyond the board, if it has no lamps there.
pub proof fn terms_are_on_board(model: Model, lit: [Bool]) {
  require model.is_finished(),
    every lamp in 0..model.width() { lamp < model.lamp_count or not bit_of(lit, lamp) }
  claim every lamp in 0..model.width() {
    lamp < model.lamp_count or model.is_pivot(lamp) or not has_term(model, lit, lamp)
  } by {
    terms_add_up(model, lit)
    if lamp >= model.lamp_count and not model.is_pivot(lamp) {
      parity.only(
        lamp,
        model.width(),
        column => bit_of(reduced_before(model, lit, model.words), column)
          and model.reduced(column, lamp),
      )
    }
  }
}

// A set of lamps that has an even number of every reduced equation's, apart from one column's.
pub spec fn is_parity_set(model: Model, set: [u64], lamp: Int) -> Bool {
  set.size == model.words and every column in 0..model.width() {
    odd(model.width(), each => bits.holds(set, each) and model.reduced(column, each))
      == (column == lamp)
  }
}

proof fn parity_set_finds_term(
  model: Model,
  set: [u64],
  lamp: Int,
  terms: fn(Int) -> Bool,
  lit: fn(Int) -> Bool,
) {
  require is_parity_set(model, set, lamp), 0 <= lamp < model.width()
  require every each in 0..model.width() {
    lit(each) == odd(model.width(), column => terms(column) and model.reduced(column, each))
  }

  claim odd(model.width(), each => bits.holds(set, each) and lit(each)) == terms(lamp)

  prove every column in 0..model.width() {
    odd(model.width(), each => model.reduced(column, each) and bits.holds(set, each))
      == (column == lamp)
  } by {
    parity.same(
      model.width(),
      each => model.reduced(column, each) and bits.holds(set, each),
      each => bits.holds(set, each) and model.reduced(column, each),
    )
  }

  parity.weigh_sum(
    model.width(),
    model.width(),
    terms,
    (column, each) => model.reduced(column, each),
    each => bits.holds(set, each),
    each => bits.holds(set, each) and lit(each),
    column => column == lamp and terms(lamp),
  )
  parity.only(lamp, model.width(), column => column == lamp and terms(lamp))
}

// A position has an odd number of a parity set's lamps just if that column is one of its terms, and
// every switch has an even number.
pub proof fn parity_set_tells(model: Model, set: [u64], lamp: Int, lit: [Bool]) {
  require model.is_finished(),
    is_parity_set(model, set, lamp),
    0 <= lamp < model.width(),
    not model.is_pivot(lamp)
  claim odd(model.width(), each => bits.holds(set, each) and bit_of(lit, each))
    == has_term(model, lit, lamp)
  claim every switch in 0..model.wiring.size {
    not odd(model.width(), each => bits.holds(set, each) and model.flips(switch, each))
  } by {
    parity_set_finds_term(
      model,
      set,
      lamp,
      column => model.factor(switch, column),
      each => model.flips(switch, each),
    )
  }

  terms_add_up(model, lit)
  parity_set_finds_term(
    model,
    set,
    lamp,
    column => bit_of(reduced_before(model, lit, model.words), column),
    each => bit_of(lit, each),
  )
}
