// How the sums that an Echelon works out, a strip at a time, match the model's.

part of echelon

// `picks` has the pivots that a row marks in one word.
spec fn are_picks(model: Model, picks: u64, row: [Bool], word: Int) -> Bool {
  every bit in 0..64 {
    has_bit(picks, bit) == (bit_of(row, word * 64 + bit) and model.is_pivot(word * 64 + bit))
  }
}

spec fn pivot_bit(model: Model, word: Int, pivot: Int, strip: Int, bit: Int) -> Bool {
  model.cell(model.switch_of(word * 64 + pivot), strip * line_bits + bit)
}

proof fn picks_are_rows(model: Model, picks: u64, row: [Bool], word: Int, strip: Int) {
  require are_picks(model, picks, row, word)
  claim every bit in 0..line_bits {
    odd(64, each => has_bit(picks, each) and pivot_bit(model, word, each, strip, bit))
      == picked_rows(model, row, word, strip * line_bits + bit)
  } by {
    answers.picked_in_some(
      model,
      row,
      word,
      true,
      strip * line_bits + bit,
      each => has_bit(picks, each) and pivot_bit(model, word, each, strip, bit),
    )
  }
}

proof fn no_picks_add_nothing(model: Model, picks: u64, row: [Bool], word: Int) {
  require are_picks(model, picks, row, word)
  claim every lamp in 0..model.width() {
    picks != 0 or not picked_rows(model, row, word, lamp)
  } by {
    if picks == 0 {
      parity.nothing(
        64,
        bit => bit_of(row, word * 64 + bit) and model.cell(model.switch_of(word * 64 + bit), lamp),
      )
    }
  }
}

proof fn unused_strip_adds_nothing(model: Model, strip: Strip, at: Int, row: [Bool], word: Size) {
  require strip.shows(model, at), word < model.words
  claim every lamp in at * line_bits..at * line_bits + line_bits {
    strip.is_used_by(word) or not picked_rows(model, row, word, lamp)
  } by {
    if not strip.is_used_by(word) {
      prove every bit in 0..64 {
        not model.cell(model.switch_of(word * 64 + bit), at * line_bits + (lamp - at * line_bits))
      }

      parity.nothing(
        64,
        bit => bit_of(row, word * 64 + bit) and model.cell(model.switch_of(word * 64 + bit), lamp),
      )
    }
  }
}
