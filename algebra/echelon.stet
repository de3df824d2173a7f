// A board's equations after elimination, and the substitutions that answer questions from them.
//
// A pivot's row has two parts. The columns *ahead* of it are those of later words, and those of its
// own word that aren't pivots. They and its own lamp are its *reduced equation*, which is a set of
// lamps that some switches flip together. The other columns are *behind* it, and say which: its own
// switch, the switches of the pivots that they mark in its own word, and the reduced equations of
// those that they mark in earlier words.
//
// A switch is *essential* if it has a pivot. Otherwise it's *redundant*, and its row marks the
// pivots whose reduced equations add up to its lamps.

import cpu/simd512
import ./bits { Line, blank_line, holds, line_bits, line_words }
import ./model { Model }
import ./sums { Targets }

// One line of each switch's row. On a board such as a grid most lines are blank, so this also has
// a range of words, outside of which no pivot has anything here.
pub data Strip { lines: List<Line> = [], first_word: Size = 0, end_word: Size = 0 }

pub fn Strip.mark_used_by(edit self, word: Size) {
  @first_word = if @end_word == 0 { word } else { min(@first_word, word) }
  @end_word = max(@end_word, word + 1)
}

pub fn Strip.is_used_by(self, word: Size) -> Bool { @first_word <= word < @end_word }

// The strip has the model's bits for its 512 lamps, and its range leaves out no pivot's.
pub spec fn Strip.shows(self, model: Model, at: Int) -> Bool {
  0 <= at < model.words / line_words
    and model.words <= 1 << 56
    and @lines.size == model.wiring.size
    and (every switch in 0..@lines.size {
      every bit in 0..line_bits {
        bits.holds_in(@lines, switch, bit) == model.cell(switch, at * line_bits + bit)
      }
    })
    and every lamp in 0..model.width() {
      every bit in 0..line_bits {
        if model.cell(model.switch_of(lamp), at * line_bits + bit) { @is_used_by(lamp / 64) }
      }
    }
}

pub type Echelon {
  strips: List<Strip>,

  // A row that marks the lamps that are pivots, and for each of those lamps, whose row it has.
  pub readonly pivot_lamps: List<u64>,
  pub readonly pivot_switches: List<Size>,

  // The same bits as a plain table, which is what the proofs reason about.
  pub readonly model: ProofOnly<Model>,
}
  claim @model.is_finished()
  claim are_strips_of(@strips, @model) and marks_pivots(@pivot_lamps, @pivot_switches, @model)

pub fn Echelon.of(
  take strips: List<Strip>,
  take pivot_lamps: List<u64>,
  take pivot_switches: List<Size>,
  model: ProofOnly<Model>,
) -> Echelon {
  proved require model.is_finished()
    and are_strips_of(strips, model)
    and marks_pivots(pivot_lamps, pivot_switches, model)
  claim identical(result.model, model)

  Echelon { strips, pivot_lamps, pivot_switches, model }
}

pub spec fn are_strips_of(strips: [Strip], model: Model) -> Bool {
  strips.size * line_words == model.words and every at, strip in strips { strip.shows(model, at) }
}

pub spec fn marks_pivots(lamps: [u64], switches: [Size], model: Model) -> Bool {
  lamps.size == model.words
    and switches.size == model.lamp_count
    and model.words == bits.words_for(model.lamp_count)
    and every lamp in 0..model.width() {
      holds(lamps, lamp) == model.is_pivot(lamp)
        and (not model.is_pivot(lamp)
          or (lamp < switches.size and switches[lamp] == model.switch_of(lamp)))
    }
}

// Returns a mask of the columns in a strip that are ahead of a word's pivots.
pub inline fn columns_ahead(word: Size, pivots: u64, strip: Size) -> Line {
  claim every bit in 0..line_bits {
    lamp = strip * line_bits + bit
    holds(result, bit) == (lamp >= word * 64 and not has_bit(pivots, lamp - word * 64))
  }

  var ahead = blank_line
  for k in 0..line_words {
    at = strip * line_words + k
    ahead[k] = if at < word { 0 } else if at == word { ~pivots } else { u64.max_value() }
  }

  ahead
}

// Rewrites a position as a sum of reduced equations, marked by their pivots. If it isn't one, this
// stops, and returns the lowest lamp that's left over.
pub simd fn Echelon.reduce(self, edit terms: [u64]) -> Size? {
  simd512.enable()
  for word, pivots in @pivot_lamps {
    picks = terms[word] & pivots
    if picks != 0 {
      for strip in word / line_words..@strips.size {
        if not @strips[strip].is_used_by(word) { continue }

        sum = bits.masked(@sum_of(word, picks, strip), columns_ahead(word, pivots, strip))
        bits.xor_line_at(edit terms, strip, sum)
      }
    }

    leftover = terms[word] & ~pivots
    if leftover != 0 { return word * 64 + leftover.trailing_zeros() }
  }

  none
}

// Rewrites a sum of reduced equations as a sum of essential switches, marked by their pivots.
pub simd fn Echelon.expand(self, edit terms: [u64]) {
  simd512.enable()
  for word in reverse 0..terms.size {
    picks = terms[word]
    if picks == 0 { continue }

    for strip in 0..=word / line_words {
      if not @strips[strip].is_used_by(word) { continue }

      bits.xor_line_at(edit terms, strip, @behind(@sum_of(word, picks, strip), word, strip))
    }
  }
}

// Does what `expand` does for the rows of many redundant switches, and returns them as strips.
pub simd fn Echelon.expand_all(self, switches: [Size]) -> List<List<Line>> {
  simd512.enable()
  var expanded = @strips.map(strip => switches.map(switch => strip.lines[switch]))
  rows = List.filled_by(switches.size, row => Size(row))
  var sources = [blank_line; 64]
  for word in reverse 0..@pivot_lamps.size {
    if @pivot_lamps[word] == 0 { continue }

    own_lines = expanded[word / line_words]
    targets = Targets.among(rows, row => own_lines[row][word % line_words])
    if targets.list.is_empty() { continue }

    for strip in 0..=word / line_words {
      if not @strips[strip].is_used_by(word) { continue }

      bits.each_in_word(targets.picked, bit => {
        sources[bit] = @behind(@pivot_line(word * 64 + bit, strip), word, strip)
      })

      if not bits.are_blank(sources) { targets.add_to(edit expanded[strip], sources) }
    }
  }

  expanded
}

// For a lamp that isn't a pivot, returns a row with it and some lower pivots, of which every switch
// flips an even number. There's just one such set.
pub simd fn Echelon.parity_set(self, lamp: Size) -> List<u64> {
  simd512.enable()
  var set = List.filled(@pivot_lamps.size, u64(0))
  bits.flip(edit set, lamp)
  var shared = [blank_line; 64]
  for word in reverse 0..=lamp / 64 {
    // So far the set has only lamps that are ahead of this word's pivots.
    pivots = @pivot_lamps[word]
    if pivots == 0 { continue }

    bits.each_in_word(pivots, bit => shared[bit] = blank_line)
    for strip in word / line_words..=lamp / 64 / line_words {
      if not @strips[strip].is_used_by(word) { continue }

      members = bits.line_at(set, strip)
      bits.each_in_word(pivots, bit => {
        bits.xor_line(edit shared[bit], bits.masked(@pivot_line(word * 64 + bit, strip), members))
      })
    }

    bits.each_in_word(pivots, bit => set[word] |= bits.parity_of(shared[bit]) << bit)
  }

  set
}

inline fn Echelon.pivot_line(self, lamp: Size, strip: Size) -> Line {
  @strips[strip].lines[@pivot_switches[lamp]]
}

// Adds up one strip's lines of the pivots that are picked from a word.
inline fn Echelon.sum_of(self, word: Size, picks: u64, strip: Size) -> Line {
  var sum = blank_line
  bits.each_in_word(picks, bit => bits.xor_line(edit sum, @pivot_line(word * 64 + bit, strip)))
  sum
}

// Keeps the part of a strip's line that's behind a word's pivots.
inline fn Echelon.behind(self, line: Line, word: Size, strip: Size) -> Line {
  var kept = line
  bits.xor_line(edit kept, bits.masked(line, columns_ahead(word, @pivot_lamps[word], strip)))
  kept
}
