// How the sums that an Echelon works out, a strip at a time, match the model's.

part of echelon

// `picks` has the pivots that a row marks in one word.
spec fn are_picks(model: Model, picks: u64, row: [Bool], word: Int) -> Bool {
  every bit in 0..64 {
    has_bit(picks, bit) == (bit_of(row, word * 64 + bit) and model.is_pivot(word * 64 + bit))
  }
}

spec fn pivot_bit(model: Model, word: Int, pivot: Int, strip: Int, bit: Int) -> Bool {
  model.cell(model.switch_of(word * 64 + pivot), strip * line_bits + bit)
}

proof fn picks_are_rows(model: Model, picks: u64, row: [Bool], word: Int, strip: Int) {
  require are_picks(model, picks, row, word)
  claim every bit in 0..line_bits {
    odd(64, each => has_bit(picks, each) and pivot_bit(model, word, each, strip, bit))
      == picked_rows(model, row, word, strip * line_bits + bit)
  } by {
    answers.picked_in_some(
      model,
      row,
      word,
      true,
      strip * line_bits + bit,
      each => has_bit(picks, each) and pivot_bit(model, word, each, strip, bit),
    )
  }
}

proof fn no_picks_add_nothing(model: Model, picks: u64, row: [Bool], word: Int) {
  require are_picks(model, picks, row, word)
  claim every lamp in 0..model.width() { picks != 0 or not picked_rows(model, row, word, lamp) }
}

proof fn unused_strip_adds_nothing(model: Model, strip: Strip, at: Int, row: [Bool], word: Size) {
  require strip.shows(model, at), word < model.words
  claim every lamp in at * line_bits..at * line_bits + line_bits {
    strip.is_used_by(word) or not picked_rows(model, row, word, lamp)
  }
}

spec fn rows_so_far(model: Model, switches: [Size], word: Int) -> List<List<Bool>> {
  opaque

  claim result.size == switches.size
  claim every at in 0..switches.size {
    result[at] == expanded_from(model, row_of(model, switches[at]), word)
  }

  switches.map(switch => expanded_from(model, row_of(model, switch), word))
}

spec fn holds_rows(lines: [Line], rows: [List<Bool>], strip: Int) -> Bool {
  lines.size == rows.size and every at, row in rows {
    every bit in 0..line_bits {
      holds_in(lines, at, bit) == bit_of(row, strip * line_bits + bit)
    }
  }
}

spec fn has_added_behind(
  lines: [Line],
  model: Model,
  rows: [List<Bool>],
  word: Int,
  strip: Int,
) -> Bool {
  lines.size == rows.size and every at, row in rows {
    every bit in 0..line_bits {
      lamp = strip * line_bits + bit
      holds_in(lines, at, bit)
        == (bit_of(row, lamp)
          != (not model.is_ahead(word, lamp) and picked_rows(model, row, word, lamp)))
    }
  }
}

spec fn are_lines_behind(
  sources: [Line],
  model: Model,
  picked: u64,
  word: Int,
  strip: Int,
  end: Int,
) -> Bool {
  every pivot in 0..end {
    every bit in 0..line_bits {
      if has_bit(picked, pivot) and model.is_pivot(word * 64 + pivot) {
        holds_in(sources, pivot, bit) == model.behind(word, pivot, strip * line_bits + bit)
      }
    }
  }
}

proof fn sources_add_behind(
  sources: [Line],
  model: Model,
  targets: Targets,
  rows: [List<Bool>],
  word: Int,
  strip: Int,
) {
  require are_lines_behind(sources, model, targets.picked, word, strip, 64)
  require every at, row in rows { are_picks(model, picks_for(targets.list, at), row, word) }
  claim every at, row in rows {
    every bit in 0..line_bits {
      lamp = strip * line_bits + bit
      sums.picked_sum(picks_for(targets.list, at), sources, bit)
        == (not model.is_ahead(word, lamp) and picked_rows(model, row, word, lamp))
    }
  } by {
    picks = picks_for(targets.list, at)
    lamp = strip * line_bits + bit
    answers.picked_in_some(
      model,
      row,
      word,
      not model.is_ahead(word, lamp),
      lamp,
      source => has_bit(picks, source) and holds_in(sources, source, bit),
    )
  }
}

proof fn rows_start_unexpanded(
  expanded: [List<Line>],
  strips: [Strip],
  model: Model,
  switches: [Size],
) {
  require are_strips_of(strips, model),
    expanded.size == strips.size,
    every switch in switches { switch < model.wiring.size }
  require every at, strip in strips {
    expanded[at].size == switches.size
      and every row, switch in switches { expanded[at][row] == strip.lines[switch] }
  }

  claim are_expanded(expanded, model, switches, model.words, 0)
}

proof fn words_are_picks(
  expanded: [List<Line>],
  model: Model,
  switches: [Size],
  word: Int,
  targets: [sums.Target],
) {
  require model.is_finished(),
    0 <= word < model.words,
    are_expanded(expanded, model, switches, word + 1, 0)
  require every switch in switches { switch < model.wiring.size and not model.is_solved(switch) }
  require word / line_words < expanded.size and every row, line in expanded[word / line_words] {
    picks_for(targets, row) == line[word % line_words]
  }

  claim every at, row in rows_so_far(model, switches, word + 1) {
    are_picks(model, picks_for(targets, at), row, word)
  } by {
    answers.expansion_has_only_pivots(model, row_of(model, switches[at]), word + 1)
  }
}

proof fn word_picks_nothing(expanded: [List<Line>], model: Model, switches: [Size], word: Int) {
  require 0 <= word < model.words, are_expanded(expanded, model, switches, word + 1, 0)
  require every row in rows_so_far(model, switches, word + 1) { are_picks(model, 0, row, word) }
  claim are_expanded(expanded, model, switches, word, 0)

  prove every at in 0..switches.size {
    every lamp in 0..model.width() {
      bit_of(rows_so_far(model, switches, word)[at], lamp)
        == bit_of(rows_so_far(model, switches, word + 1)[at], lamp)
    }
  } by {
    no_picks_add_nothing(model, 0, rows_so_far(model, switches, word + 1)[at], word)
  }
}

proof fn strip_is_expanded(
  before: [List<Line>],
  after: [List<Line>],
  model: Model,
  switches: [Size],
  word: Int,
  strip: Int,
) {
  require 0 <= word < model.words,
    are_expanded(before, model, switches, word + 1, strip),
    0 <= strip < after.size,
    after.size == before.size
  require every at in 0..after.size { at == strip or after[at] == before[at] }
  require has_added_behind(after[strip], model, rows_so_far(model, switches, word + 1), word, strip)
  claim are_expanded(after, model, switches, word + 1, strip + 1)
}

proof fn later_strips_are_expanded(
  expanded: [List<Line>],
  model: Model,
  switches: [Size],
  word: Int,
) {
  require 0 <= word < model.words,
    are_expanded(expanded, model, switches, word + 1, word / line_words + 1)
  claim are_expanded(expanded, model, switches, word, 0)
}

spec fn is_odd(line: Line) -> Bool { odd(line_bits, bit => holds(line, bit)) }

// Whether a pivot's row has an odd number of a set's lamps, of those below `end`.
spec fn shares_odd(model: Model, set: [u64], pivot: Int, end: Int) -> Bool {
  opaque

  odd(end, lamp => holds(set, lamp) and model.cell(model.switch_of(pivot), lamp))
}

proof fn sharing_is_bounded(model: Model, set: [u64], word: Int, last_strip: Int) {
  require word >= 0, last_strip >= 0, last_strip * line_bits + line_bits <= model.width()
  require every lamp in 0..model.width() {
    if holds(set, lamp) {
      word / line_words * line_bits <= lamp < last_strip * line_bits + line_bits
    }
  }

  claim every pivot in word * 64..word * 64 + 64 {
    not shares_odd(model, set, pivot, word / line_words * line_bits)
      and shares_odd(model, set, pivot, (last_strip + 1) * line_bits)
        == shares_odd(model, set, pivot, model.width())
      and (model.is_pivot(pivot) or not shares_odd(model, set, pivot, model.width()))
  }
}

proof fn unused_strip_shares_nothing(model: Model, strip: Strip, at: Int, set: [u64], word: Size) {
  require strip.shows(model, at), word < model.words
  claim every pivot in word * 64..word * 64 + 64 {
    strip.is_used_by(word)
      or shares_odd(model, set, pivot, (at + 1) * line_bits)
        == shares_odd(model, set, pivot, at * line_bits)
  } by {
    if not strip.is_used_by(word) {
      parity.ends_at(
        at * line_bits,
        (at + 1) * line_bits,
        lamp => holds(set, lamp) and model.cell(model.switch_of(pivot), lamp),
      )
    }
  }
}

proof fn strip_is_shared(
  model: Model,
  set: [u64],
  pivot: Int,
  strip: Int,
  before: Line,
  after: Line,
) {
  require strip >= 0, is_odd(before) == shares_odd(model, set, pivot, strip * line_bits)
  require every bit in 0..line_bits {
    holds(after, bit)
      == (holds(before, bit)
        != (holds(set, strip * line_bits + bit)
          and model.cell(model.switch_of(pivot), strip * line_bits + bit)))
  }

  claim is_odd(after) == shares_odd(model, set, pivot, (strip + 1) * line_bits)

  parity.add(
    line_bits,
    bit => holds(after, bit),
    bit => holds(before, bit),
    bit => holds(set, strip * line_bits + bit)
      and model.cell(model.switch_of(pivot), strip * line_bits + bit),
  )
  parity.split(
    strip * line_bits,
    line_bits,
    lamp => holds(set, lamp) and model.cell(model.switch_of(pivot), lamp),
    bit => holds(set, strip * line_bits + bit)
      and model.cell(model.switch_of(pivot), strip * line_bits + bit),
  )
}

// The set has a lamp, and the right pivots from a word up to that lamp's.
spec fn is_parity_set_from(model: Model, set: [u64], lamp: Int, word: Int) -> Bool {
  set.size == model.words
    and holds(set, lamp)
    and not model.is_pivot(lamp)
    and (every each in 0..model.width() {
      if holds(set, each) {
        each == lamp or (model.is_pivot(each) and word * 64 <= each < lamp / 64 * 64 + 64)
      }
    })
    and every pivot in word * 64..model.width() {
      if model.is_pivot(pivot) { holds(set, pivot) == has_odd_ahead(model, set, pivot) }
    }
}

spec fn has_odd_ahead(model: Model, set: [u64], pivot: Int) -> Bool {
  opaque

  odd(
    model.width(),
    each => holds(set, each)
      and model.is_ahead(pivot / 64, each)
      and model.cell(model.switch_of(pivot), each),
  )
}

proof fn lamp_starts_set(model: Model, set: [u64], lamp: Int) {
  require set.size == model.words,
    0 <= lamp < model.width(),
    not model.is_pivot(lamp),
    every each in 0..model.width() { holds(set, each) == (each == lamp) }
  claim is_parity_set_from(model, set, lamp, lamp / 64 + 1)
}

proof fn word_joins_set(model: Model, before: [u64], after: [u64], lamp: Int, word: Int) {
  require 0 <= word <= lamp / 64,
    is_parity_set_from(model, before, lamp, word + 1),
    after.size == before.size
  require every each in 0..model.width() {
    holds(after, each)
      == (holds(before, each)
        or (word * 64 <= each < word * 64 + 64 and shares_odd(model, before, each, model.width())))
  }

  claim is_parity_set_from(model, after, lamp, word)

  prove every each in 0..model.width() {
    model.is_pivot(each) or not shares_odd(model, before, each, model.width())
  }

  prove every pivot in word * 64..model.width() {
    if model.is_pivot(pivot) { holds(after, pivot) == has_odd_ahead(model, after, pivot) }
  } by {
    if pivot < word * 64 + 64 {
      parity.same(
        model.width(),
        each => holds(after, each)
          and model.is_ahead(pivot / 64, each)
          and model.cell(model.switch_of(pivot), each),
        each => holds(before, each) and model.cell(model.switch_of(pivot), each),
      )
    }
  }
}

proof fn set_is_complete(model: Model, set: [u64], lamp: Int) {
  require is_parity_set_from(model, set, lamp, 0)
  claim answers.is_parity_set(model, set, lamp)

  prove every column in 0..model.width() {
    odd(model.width(), each => holds(set, each) and model.reduced(column, each)) == (column == lamp)
  } by {
    if model.is_pivot(column) {
      parity.add(
        model.width(),
        each => holds(set, each) and model.reduced(column, each),
        each => each == column and holds(set, column),
        each => holds(set, each)
          and model.is_ahead(column / 64, each)
          and model.cell(model.switch_of(column), each),
      )
      parity.only(column, model.width(), each => each == column and holds(set, column))
    } else {
      parity.only(column, model.width(), each => holds(set, each) and model.reduced(column, each))
    }
  }
}
