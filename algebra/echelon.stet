// A board's equations after elimination, and the substitutions that answer questions from them.
//
// A pivot's row has two parts. The columns *ahead* of it are those of later words, and those of its
// own word that aren't pivots. They and its own lamp are its *reduced equation*, which is a set of
// lamps that some switches flip together. The other columns are *behind* it, and say which: its own
// switch, the switches of the pivots that they mark in its own word, and the reduced equations of
// those that they mark in earlier words.
//
// A switch is *essential* if it has a pivot. Otherwise it's *redundant*, and its row marks the
// pivots whose reduced equations add up to its lamps.

part proofs/echelon

import cpu/simd512
import ./answers {
  expanded_from, has_only_pivots, packs, picked_rows, reduced_before, row_of, unpacked,
}
import ./bits { Line, blank_line, holds, holds_in, line_bits, line_words }
import ./model { Model }
import ./parity { bit_of, odd }
import ./reorder { holds_across }
import ./sums { Targets, picks_for }

// One line of each switch's row. On a board such as a grid most lines are blank, so this also has
// a range of words, outside of which no pivot has anything here.
pub data Strip { lines: List<Line> = [], first_word: Size = 0, end_word: Size = 0 }

pub fn Strip.mark_used_by(edit self, word: Size) {
  @first_word = if @end_word == 0 { word } else { min(@first_word, word) }
  @end_word = max(@end_word, word + 1)
}

pub fn Strip.is_used_by(self, word: Size) -> Bool { @first_word <= word < @end_word }

// The strip has the model's bits for its 512 lamps, and its range leaves out no pivot's.
pub spec fn Strip.shows(self, model: Model, at: Int) -> Bool {
  0 <= at < model.words / line_words
    and model.words <= 1 << 56
    and @lines.size == model.wiring.size
    and (every switch in 0..@lines.size {
      every bit in 0..line_bits {
        bits.holds_in(@lines, switch, bit) == model.cell(switch, at * line_bits + bit)
      }
    })
    and every lamp in 0..model.width() {
      every bit in 0..line_bits {
        if model.cell(model.switch_of(lamp), at * line_bits + bit) { @is_used_by(lamp / 64) }
      }
    }
}

pub type Echelon {
  strips: List<Strip>,

  // A row that marks the lamps that are pivots, and for each of those lamps, whose row it has.
  pub readonly pivot_lamps: List<u64>,
  pub readonly pivot_switches: List<Size>,

  // The same bits as a plain table, which is what the proofs reason about.
  pub readonly model: ProofOnly<Model>,
}
  claim @model.is_finished()
  claim are_strips_of(@strips, @model) and marks_pivots(@pivot_lamps, @pivot_switches, @model)

internal fn Echelon.of(
  take strips: List<Strip>,
  take pivot_lamps: List<u64>,
  take pivot_switches: List<Size>,
  model: ProofOnly<Model>,
) -> Echelon {
  proved require model.is_finished()
    and are_strips_of(strips, model)
    and marks_pivots(pivot_lamps, pivot_switches, model)
  claim identical(result.model, model)

  Echelon { strips, pivot_lamps, pivot_switches, model }
}

pub spec fn are_strips_of(strips: [Strip], model: Model) -> Bool {
  strips.size * line_words == model.words and every at, strip in strips { strip.shows(model, at) }
}

pub spec fn marks_pivots(lamps: [u64], switches: [Size], model: Model) -> Bool {
  lamps.size == model.words
    and switches.size == model.lamp_count
    and model.words == bits.words_for(model.lamp_count)
    and every lamp in 0..model.width() {
      holds(lamps, lamp) == model.is_pivot(lamp)
        and (not model.is_pivot(lamp)
          or (lamp < switches.size and switches[lamp] == model.switch_of(lamp)))
    }
}

// Returns a mask of the columns in a strip that are ahead of a word's pivots.
pub inline fn columns_ahead(word: Size, pivots: u64, strip: Size) -> Line {
  claim every bit in 0..line_bits {
    lamp = strip * line_bits + bit
    holds(result, bit) == (lamp >= word * 64 and not has_bit(pivots, lamp - word * 64))
  }

  var ahead = blank_line
  for k in 0..line_words {
    at = strip * line_words + k
    ahead[k] = if at < word { 0 } else if at == word { ~pivots } else { u64.max_value() }
  }

  ahead
}

// Rewrites a position as a sum of reduced equations, marked by their pivots. If it isn't one, this
// stops, and returns the lowest lamp that's left over.
internal simd fn Echelon.reduce(self, edit terms: [u64]) -> Size? {
  spec lit = unpacked(old terms)
  proved require terms.size == @model.words
  claim (result is none) == answers.is_spanned(@model, lit)
  claim if result is some(lamp) {
    lamp < @model.width() and not @model.is_pivot(lamp) and answers.has_term(@model, lit, lamp)
  } else {
    packs(terms, reduced_before(@model, lit, @model.words))
  }

  simd512.enable()
  for word, pivots in @pivot_lamps {
    // The words so far have become terms, and none of those is left over.
    invariant packs(terms, reduced_before(@model, lit, word))
    invariant every lamp in 0..word * 64 {
      if holds(terms, lamp) { @model.is_pivot(lamp) }
    }

    @reduce_word(edit terms, word, proof_only(reduced_before(@model, lit, word)))
    prove packs(terms, reduced_before(@model, lit, word + 1))
    leftover = terms[word] & ~pivots
    if leftover != 0 {
      proof answers.terms_are_settled(@model, lit, word + 1)
      prove holds(terms, word * 64 + leftover.trailing_zeros())
        and not holds(@pivot_lamps, word * 64 + leftover.trailing_zeros())
      return word * 64 + leftover.trailing_zeros()
    }
  }

  none
}

// Adds what's ahead of each pivot that's marked in one word.
inline fn Echelon.reduce_word(self, edit terms: [u64], word: Size, row: ProofOnly<List<Bool>>) {
  proved require terms.size == @model.words and word < terms.size and packs(terms, row)
  claim every lamp in 0..@model.width() {
    holds(terms, lamp)
      == (bit_of(row, lamp)
        != (@model.is_ahead(word, lamp) and picked_rows(@model, row, word, lamp)))
  }

  pivots = @pivot_lamps[word]
  picks = terms[word] & pivots
  prove every bit in 0..64 {
    has_bit(pivots, bit) == holds(@pivot_lamps, word * 64 + bit)
      and has_bit(terms[word], bit) == holds(terms, word * 64 + bit)
  }

  prove are_picks(@model, picks, row, word)
  proof no_picks_add_nothing(@model, picks, row, word)
  if picks == 0 { return }

  for strip in word / line_words..@strips.size {
    invariant every lamp in 0..@model.width() {
      holds(terms, lamp)
        == (bit_of(row, lamp)
          != (lamp < strip * line_bits
            and @model.is_ahead(word, lamp)
            and picked_rows(@model, row, word, lamp)))
    }

    proof unused_strip_adds_nothing(@model, @strips[strip], strip, row, word)
    if not @strips[strip].is_used_by(word) { continue }

    sum = @ahead(@sum_of(word, picks, strip, row), word, strip)
    bits.xor_line_at(edit terms, strip, sum)
  }
}

// Rewrites a sum of reduced equations as a sum of essential switches, marked by their pivots.
internal simd fn Echelon.expand(self, edit terms: [u64], start: ProofOnly<List<Bool>>) {
  proved require terms.size == @model.words
    and packs(terms, start)
    and has_only_pivots(@model, start)
  claim packs(terms, expanded_from(@model, start, 0))

  simd512.enable()
  for word in reverse 0..terms.size {
    // The later words have become switches, and the earlier ones are still terms.
    invariant packs(terms, expanded_from(@model, start, word))

    proof answers.expansion_has_only_pivots(@model, start, word + 1)
    @expand_word(edit terms, word, proof_only(expanded_from(@model, start, word + 1)))
  }
}

// Adds what's behind each pivot that's marked in one word.
inline fn Echelon.expand_word(self, edit terms: [u64], word: Size, row: ProofOnly<List<Bool>>) {
  proved require terms.size == @model.words
    and word < terms.size
    and packs(terms, row)
    and has_only_pivots(@model, row)
  claim every lamp in 0..@model.width() {
    holds(terms, lamp)
      == (bit_of(row, lamp)
        != (not @model.is_ahead(word, lamp) and picked_rows(@model, row, word, lamp)))
  }

  picks = terms[word]
  prove every bit in 0..64 { has_bit(picks, bit) == holds(terms, word * 64 + bit) }
  prove are_picks(@model, picks, row, word)
  proof no_picks_add_nothing(@model, picks, row, word)
  if picks == 0 { return }

  for strip in 0..word / line_words + 1 {
    invariant every lamp in 0..@model.width() {
      holds(terms, lamp)
        == (bit_of(row, lamp)
          != (lamp < strip * line_bits
            and not @model.is_ahead(word, lamp)
            and picked_rows(@model, row, word, lamp)))
    }

    proof unused_strip_adds_nothing(@model, @strips[strip], strip, row, word)
    if not @strips[strip].is_used_by(word) { continue }

    bits.xor_line_at(edit terms, strip, @behind(@sum_of(word, picks, strip, row), word, strip))
  }
}

// Does what `expand` does for the rows of many redundant switches, and returns them as strips.
internal simd fn Echelon.expand_all(self, switches: [Size]) -> List<List<Line>> {
  proved require every switch in switches {
    switch < @model.wiring.size and not @model.is_solved(switch)
  }

  claim are_expanded(result, @model, switches, 0, 0)

  simd512.enable()
  var expanded = @strips.map(strip => switches.map(switch => strip.lines[switch]))
  proof rows_start_unexpanded(expanded, @strips, @model, switches)
  rows = List.filled_by(switches.size, row => Size(row))
  var sources = [blank_line; 64]
  for word in reverse 0..@pivot_lamps.size {
    if @pivot_lamps[word] == 0 {
      proof word_picks_nothing(expanded, @model, switches, word)
      continue
    }

    targets = targets_in(expanded[word / line_words], word % line_words, rows)
    proof words_are_picks(expanded, @model, switches, word, targets.list)
    if targets.list.is_empty() { continue }

    for strip in 0..word / line_words + 1 {
      spec before = expanded
      @add_behind(
        edit expanded[strip],
        edit sources,
        targets,
        word,
        strip,
        proof_only(rows_so_far(@model, switches, word + 1)),
      )
      proof strip_is_expanded(before, expanded, @model, switches, word, strip)
    }

    proof later_strips_are_expanded(expanded, @model, switches, word)
  }

  expanded
}

// The strips have the switches' rows, expanded from a word on, and in the first `ahead` strips from
// the word before it.
pub spec fn are_expanded(
  strips: [List<Line>],
  model: Model,
  switches: [Size],
  word: Int,
  ahead: Int,
) -> Bool {
  opaque

  strips.size * line_words == model.words and every at, strip in strips {
    holds_rows(strip, rows_so_far(model, switches, if at < ahead { word - 1 } else { word }), at)
  }
}

// Each row picks what it has in word `k` of its line.
inline fn targets_in(lines: [Line], k: Size, rows: [Size]) -> Targets {
  proved require k < line_words
    and rows.size == lines.size
    and every row in 0..rows.size { rows[row] == row }
  claim every row in 0..lines.size { picks_for(result.list, row) == lines[row][k] }

  Targets.among(rows, row => lines[row][k])
}

// Does one word of `expand_all` in one strip. `sources` is only room to work in.
inline fn Echelon.add_behind(
  self,
  edit lines: [Line],
  edit sources: [Line; 64],
  targets: Targets,
  word: Size,
  strip: Size,
  rows: ProofOnly<List<List<Bool>>>,
) {
  proved require word < @model.words and strip < @strips.size and holds_rows(lines, rows, strip)
  proved require every at, row in rows { are_picks(@model, picks_for(targets.list, at), row, word) }
  claim has_added_behind(lines, @model, rows, word, strip)

  if not @strips[strip].is_used_by(word) { return }

  bits.each_in_word(targets.picked, pivot => {
    invariant are_lines_behind(sources, @model, targets.picked, word, strip, pivot)

    sources[pivot] = @behind(@pivot_line(word * 64 + pivot, strip), word, strip)
  })

  proof sources_add_behind(sources, @model, targets, rows, word, strip)
  proof sums.blank_sources_add_nothing(sources)
  if not bits.are_blank(sources) { targets.add_to(edit lines, sources) }
}

// For a lamp that isn't a pivot, returns a row with it and some lower pivots, of which every switch
// flips an even number. There's just one such set.
internal simd fn Echelon.parity_set(self, lamp: Size) -> List<u64> {
  proved require not @model.is_pivot(lamp)
  claim lamp < @model.width() and answers.is_parity_set(@model, result, lamp)

  simd512.enable()
  var set = List.filled(@pivot_lamps.size, u64(0))
  bits.flip(edit set, lamp)
  proof lamp_starts_set(@model, set, lamp)
  var shared = [blank_line; 64]
  for word in reverse 0..lamp / 64 + 1 {
    invariant is_parity_set_from(@model, set, lamp, word)

    // So far the set has only lamps that are ahead of this word's pivots.
    spec before = set
    set[word] |= @odd_pivots(word, set, lamp / line_bits, edit shared)
    proof word_joins_set(@model, before, set, lamp, word)
  }

  proof set_is_complete(@model, set, lamp)
  set
}

// Returns the pivots of a word whose rows have an odd number of a set's lamps. Those have to be
// from that word's strip to `last_strip`. `shared` is only room to work in.
inline fn Echelon.odd_pivots(
  self,
  word: Size,
  set: [u64],
  last_strip: Size,
  edit shared: [Line; 64],
) -> u64 {
  proved require word < @model.words
    and set.size == @model.words
    and word / line_words <= last_strip < @strips.size
  proved require every lamp in 0..@model.width() {
    if holds(set, lamp) {
      word / line_words * line_bits <= lamp < last_strip * line_bits + line_bits
    }
  }

  claim every pivot in 0..64 {
    has_bit(result, pivot) == shares_odd(@model, set, word * 64 + pivot, @model.width())
  }

  pivots = @pivot_lamps[word]
  prove every pivot in 0..64 {
    has_bit(pivots, pivot) == holds(@pivot_lamps, word * 64 + pivot)
  }

  proof sharing_is_bounded(@model, set, word, last_strip)
  if pivots == 0 { return 0 }

  bits.each_in_word(pivots, pivot => {
    invariant every done in 0..pivot {
      if has_bit(pivots, done) { shared[done] == blank_line }
    }

    shared[pivot] = blank_line
  })

  prove not is_odd(blank_line) by { parity.nothing(line_bits, bit => holds(blank_line, bit)) }
  for strip in word / line_words..last_strip + 1 {
    invariant every pivot in 0..64 {
      if has_bit(pivots, pivot) {
        is_odd(shared[pivot]) == shares_odd(@model, set, word * 64 + pivot, strip * line_bits)
      }
    }

    proof unused_strip_shares_nothing(@model, @strips[strip], strip, set, word)
    if not @strips[strip].is_used_by(word) { continue }

    members = bits.line_at(set, strip)
    bits.each_in_word(pivots, next => {
      invariant every pivot in 0..64 {
        if has_bit(pivots, pivot) {
          is_odd(shared[pivot]) == shares_odd(
            @model,
            set,
            word * 64 + pivot,
            (if pivot < next { strip + 1 } else { strip }) * line_bits,
          )
        }
      }

      spec before = shared[next]
      bits.xor_line(edit shared[next], bits.masked(@pivot_line(word * 64 + next, strip), members))
      proof strip_is_shared(@model, set, word * 64 + next, strip, before, shared[next])
    })
  }

  var found: u64 = 0
  bits.each_in_word(pivots, next => {
    invariant every pivot in 0..64 {
      has_bit(found, pivot) == (pivot < next and has_bit(pivots, pivot) and is_odd(shared[pivot]))
    }

    found |= bits.parity_of(shared[next]) << next
  })

  found
}

inline fn Echelon.pivot_line(self, lamp: Size, strip: Size) -> Line {
  claim if @model.is_pivot(lamp) {
    every bit in 0..line_bits {
      holds(result, bit) == @model.cell(@model.switch_of(lamp), strip * line_bits + bit)
    }
  }

  @strips[strip].lines[@pivot_switches[lamp]]
}

// Adds up one strip's lines of the pivots that are picked from a word.
inline fn Echelon.sum_of(
  self,
  word: Size,
  picks: u64,
  strip: Size,
  row: ProofOnly<List<Bool>>,
) -> Line {
  proved require are_picks(@model, picks, row, word)
  claim every bit in 0..line_bits {
    holds(result, bit) == picked_rows(@model, row, word, strip * line_bits + bit)
  }

  var sum = blank_line
  spec var done = 0
  bits.each_in_word(picks, pivot => {
    invariant 0 <= done <= pivot and every each in done..pivot { not has_bit(picks, each) }
    invariant every bit in 0..line_bits {
      holds(sum, bit)
        == odd(done, each => has_bit(picks, each) and pivot_bit(@model, word, each, strip, bit))
    }

    proof bits.unset_bits_add_nothing(
      picks,
      done,
      pivot,
      (each, bit) => pivot_bit(@model, word, each, strip, bit),
    )
    bits.xor_line(edit sum, @pivot_line(word * 64 + pivot, strip))
    spec done = pivot + 1
  })

  proof bits.unset_bits_add_nothing(
    picks,
    done,
    64,
    (each, bit) => pivot_bit(@model, word, each, strip, bit),
  )
  proof picks_are_rows(@model, picks, row, word, strip)
  sum
}

// Keeps the part of a strip's line that's behind a word's pivots.
inline fn Echelon.behind(self, line: Line, word: Size, strip: Size) -> Line {
  claim every bit in 0..line_bits {
    holds(result, bit) == (holds(line, bit) and not @model.is_ahead(word, strip * line_bits + bit))
  }

  var kept = line
  bits.xor_line(edit kept, @ahead(line, word, strip))
  kept
}

// Keeps the rest of it.
inline fn Echelon.ahead(self, line: Line, word: Size, strip: Size) -> Line {
  claim every bit in 0..line_bits {
    holds(result, bit) == (holds(line, bit) and @model.is_ahead(word, strip * line_bits + bit))
  }

  pivots = @pivot_lamps[word]
  prove every lamp in word * 64..word * 64 + 64 {
    has_bit(pivots, lamp - word * 64) == holds(@pivot_lamps, lamp)
  }

  bits.masked(line, columns_ahead(word, pivots, strip))
}
