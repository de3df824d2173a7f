// One step of the elimination, which finds a word's pivots and cancels their lamps elsewhere.

part proofs/step, proofs/apply

import masks
import cpu/simd512
import ./bits { Line, blank_line, holds, holds_in, is_within, line_bits, line_words }
import ./echelon { Strip }
import ./model { Model }
import ./parity { odd }
import ./plan { Plan }
import ./sums { Batch, Target, Targets, picks_for }

// What was done to eliminate one word's lamps.
pub data Step {
  word: Size,

  // The lamps that became pivots, and for each of those bits, the switch whose equation it took.
  mask: u64,
  switches: [Size; 64],

  // How the pivots' equations are added to each other, so that each has just one of those lamps.
  mixing: Targets,

  // The other equations that had any of those lamps.
  others: Batch,

  solved: ProofOnly<[u64; 64]>,
}

pub spec fn Step.plan(self) -> Plan {
  Plan { word: @word, mask: @mask, switches: @switches, solved: @solved }
}

// The step's pivots are solved for their lamps, and leave no candidate with any lamp of its word.
pub spec fn Step.is_planned_from(self, candidates: [Target]) -> Bool {
  has_planned(@plan(), candidates, candidates.size) and @mixes_as_planned() and every row: Size {
    picks_for(@others.targets.list, row)
      == if @plan().bit_for(row) >= 0 { 0 } else { picks_for(candidates, row) }
  }
}

// The step can be the model's next one.
pub spec fn Step.fits(self, model: Model) -> Bool {
  @plan().fits(model) and @mixes_as_planned() and every switch: Size {
    every bit in 0..64 {
      has_bit(picks_for(@others.targets.list, switch), bit)
        == (@plan().bit_for(switch) < 0
          and not model.is_solved(switch)
          and model.cell(switch, @word * 64 + bit))
    }
  }
}

spec fn Step.mixes_as_planned(self) -> Bool {
  (every bit in 0..64 {
    if has_bit(@mask, bit) { @mixing.list.has(mixing_of(@plan(), bit)) }
  })
    and every target in @mixing.list {
      any bit in 0..64 { has_bit(@mask, bit) and target == mixing_of(@plan(), bit) }
    }
}

spec fn mixing_of(plan: Plan, bit: Int) -> Target {
  require 0 <= bit < 64

  Target { row: plan.switches[bit], picks: (plan.solved[bit] & plan.mask) ^ (u64(1) << bit) }
}

// Each candidate is an unsolved equation, whose picks are its lamps in this word.
internal simd fn Step.of(word: Size, take candidates: Targets) -> Step {
  proved require sums.are_in_order(candidates.list)
  claim result.word == word and result.is_planned_from(candidates.list)

  simd512.enable()
  var mask: u64 = 0, switches = [Size(0); 64]

  // Each pivot's word, solved for its lamp. A column that's in `mask` no longer stands for its
  // lamp, but for the equation that its pivot started as.
  var solved = [u64(0); 64]

  // Each lamp that's still free has a set of lamps, of which every pivot has an even number. A
  // candidate with an odd number is no sum of the pivots, and would be left with that lamp.
  var tests = [u64(0); 64], free = candidates.picked
  bits.each_in_word(free, bit => {
    invariant every each in 0..64 {
      tests[each] == if each < bit and has_bit(free, each) { u64(1) << each } else { 0 }
    }

    tests[bit] = u64(1) << bit
  })

  spec all = candidates.list
  proof nothing_is_planned(Plan { word, mask, switches, solved }, all)
  var others = candidates, at: Size = 0
  while at < others.list.size and mask != free {
    decreases others.list.size - at

    // The pivots so far span every earlier candidate, and the tests tell if they span this one.
    invariant has_planned(Plan { word, mask, switches, solved }, all, at)
      and has_tests(Plan { word, mask, switches, solved }, tests, free)

    spec before = Plan { word, mask, switches, solved }
    Target { row, picks } = others.list[at]
    prove others.list[at] == all[at]
    proof tests_find_lamps(before, tests, free, picks)
    left = failed_tests(picks, tests)
    if left == 0 {
      passing = 1 + count_passing(others.list[at + 1..], tests, free ^ mask)
      proof passing_are_planned(before, tests, free, all, at, at + passing)
      at += passing
      continue
    }

    pivot = left.trailing_zeros()
    test_of_pivot = tests[pivot]
    add_where(edit tests, left, test_of_pivot)

    // Substitute the earlier pivots into this equation, and then this one into them.
    equation = substitute(picks, mask, solved, proof_only(before))
    substitute_into(edit solved, pivot, equation)
    switches[pivot] = row
    mask |= u64(1) << pivot

    spec next = Plan { word, mask, switches, solved }
    proof pivot_is_added(before, next, pivot, all[at], equation, free)
    proof pivot_is_planned(before, next, pivot, all, at)
    others.skip(at)
    at += 1
  }

  spec last = Plan { word, mask, switches, solved }
  proof passing_are_planned(last, tests, free, all, at, all.size)
  mixing = Targets.of_bits(mask, bit => {
    Target { row: switches[bit], picks: (solved[bit] & mask) ^ (u64(1) << bit) }
  })

  proof pivots_are_skipped(others.list, all, last, at)
  Step { word, mask, switches, mixing, others: Batch.of(others), solved: proof_only(solved) }
}

inline fn failed_tests(picks: u64, tests: [u64; 64]) -> u64 {
  claim every bit in 0..64 { has_bit(result, bit) == fails_test(picks, tests[bit]) }

  masks.bitmask_x64(bit => (picks & tests[bit]).count_ones() % 2 == 1)
}

// Adds one word into each of those that `places` marks.
inline fn add_where(edit words: [u64; 64], places: u64, added: u64) {
  claim every bit in 0..64 {
    words[bit] == (old words)[bit] ^ (if has_bit(places, bit) { added } else { 0 })
  }

  for bit in 0..64 {
    words[bit] ^= if ((places >> bit) & 1) == 1 { added } else { 0 }
  }
}

inline fn substitute(picks: u64, mask: u64, solved: [u64; 64], plan: ProofOnly<Plan>) -> u64 {
  proved require plan.mask == mask
    and plan.solved == solved
    and every bit in 0..64 { has_bit(mask, bit) or solved[bit] == 0 }
  claim every column in 0..64 { has_bit(result, column) == substituted(plan, picks, column) }

  var equation = picks & ~mask
  for bit in 0..64 {
    invariant every column in 0..64 {
      has_bit(equation, column)
        == ((column >= bit and has_bit(picks & ~mask, column))
          != odd(bit, lamp => has_bit(picks, lamp) and solved_bit(plan, lamp, column)))
    }

    equation ^= if ((picks >> bit) & 1) == 1 { solved[bit] } else { 0 }
  }

  equation
}

inline fn substitute_into(edit solved: [u64; 64], pivot: Size, equation: u64) {
  claim is_substituted_into(solved, old solved, pivot, equation)

  rest = equation ^ (u64(1) << pivot)
  for bit in 0..64 {
    solved[bit] ^= if ((solved[bit] >> pivot) & 1) == 1 { rest } else { 0 }
  }

  solved[pivot] = equation
}

// Returns how many candidates in a row have an even number in each test. If some lamp can't be a
// pivot, that's all the rest, so this packs the `open` tests together to run only those.
simd fn count_passing(candidates: [Target], tests: [u64; 64], open: u64) -> Size {
  claim result <= candidates.size
    and every at in 0..result { passes(candidates[at].picks, tests, open) }

  simd512.enable()
  var packed = [blank_line; 64 / line_words], count: Size = 0
  spec var places = [0; 64]
  bits.each_in_word(open, bit => {
    invariant count <= bit and every each in 0..bit {
      if has_bit(open, each) {
        0 <= places[each] < count
          and packed[places[each] / line_words][places[each] % line_words] == tests[each]
      }
    }

    packed[count / line_words][count % line_words] = tests[bit]
    spec places[bit] = count
    count += 1
  })

  for at, candidate in candidates {
    for some_tests in packed[..count.ceil_div(line_words)] {
      if fails_any(candidate.picks, some_tests) { return at }
    }
  }

  candidates.size
}

inline fn fails_any(picks: u64, tests: Line) -> Bool {
  claim result == any k in 0..line_words { fails_test(picks, tests[k]) }

  var failed: u8 = 0
  for k in 0..line_words {
    invariant (failed != 0) == any done in 0..k { fails_test(picks, tests[done]) }

    failed |= if ((picks & tests[k]).count_ones() & 1) == 1 { u8(1) << k } else { 0 }
  }

  failed != 0
}

// Does the step in one strip.
internal simd fn Step.apply(self, edit strip: Strip, at: Size, model: ProofOnly<Model>) {
  proved require @fits(model) and strip.shows(model, at)
  claim strip.shows(@plan().after(model), at)

  simd512.enable()
  var sources = [blank_line; 64]
  @gather(edit sources, strip.lines, [u64.max_value(); line_words])
  prove are_pivot_lines(sources, @plan(), model, at)

  // On a board such as a grid, most lines are blank.
  if bits.are_blank(sources) {
    proof blank_lines_change_nothing(self, model, strip, at)
    return
  }

  strip.mark_used_by(@word)
  @mixing.add_to(edit strip.lines, sources)
  proof mixing_is_added(self, model, at, (old strip).lines, strip.lines, sources)
  if at >= @word / line_words {
    @clear_others(edit strip.lines, edit sources, at, model)
    if at == @word / line_words { @record_mixing(edit strip.lines, model) }
  }
}

// Copies the columns that are kept of each pivot's line, to that pivot's place.
inline fn Step.gather(self, edit sources: [Line; 64], lines: [Line], kept: Line) {
  claim every pivot in 0..64 {
    every bit in 0..line_bits {
      holds_in(sources, pivot, bit)
        == if has_bit(@mask, pivot) {
          holds_in(lines, @switches[pivot], bit) and holds(kept, bit)
        } else {
          holds_in(old sources, pivot, bit)
        }
    }
  }

  bits.each_in_word(@mask, next => {
    invariant every pivot in 0..64 {
      every bit in 0..line_bits {
        holds_in(sources, pivot, bit)
          == if pivot < next and has_bit(@mask, pivot) {
            holds_in(lines, @switches[pivot], bit) and holds(kept, bit)
          } else {
            holds_in(old sources, pivot, bit)
          }
      }
    }

    sources[next] = bits.masked(lines[@switches[next]], kept)
  })
}

// The other equations keep their bits in the pivots' columns, as a record of what was added.
inline fn Step.clear_others(
  self,
  edit lines: [Line],
  edit sources: [Line; 64],
  at: Size,
  model: ProofOnly<Model>,
) {
  proved require @fits(model)
    and has_reached(:mixed, lines, @plan(), model, at)
    and are_pivot_lines(sources, @plan(), model, at)
    and at < model.words / line_words
  claim has_reached(:cleared, lines, @plan(), model, at)

  @gather(edit sources, lines, echelon.columns_ahead(@word, @mask, at))
  prove are_lines_ahead(sources, @plan(), model, at)
  proof others_get_their_sums(self, model, at, sources)
  proof sums.blank_sources_add_nothing(sources)
  if not bits.are_blank(sources) { @others.add_to(edit lines, sources) }
}

// In the pivots' own columns, each now has just its own bit. The mixing is recorded there instead.
inline fn Step.record_mixing(self, edit lines: [Line], model: ProofOnly<Model>) {
  proved require @fits(model) and has_reached(:cleared, lines, @plan(), model, @word / line_words)
  claim has_reached(:recorded, lines, @plan(), model, @word / line_words)

  for done, pivot in @mixing.list {
    invariant every switch in 0..lines.size {
      every bit in 0..line_bits {
        is_done = any each in 0..done { @mixing.list[each].row == switch }
        holds_in(lines, switch, bit) == cell_at(
          if is_done { :recorded } else { :cleared },
          @plan(),
          model,
          switch,
          @word / line_words * line_bits + bit,
        )
      }
    }

    prove @plan().bit_for(pivot.row) >= 0
      and pivot == mixing_of(@plan(), @plan().bit_for(pivot.row))
    prove every bit in 0..64 {
      has_bit(pivot.picks, bit)
        == (@plan().takes(@plan().bit_for(pivot.row), bit) != (@plan().bit_for(pivot.row) == bit))
    }

    edit word = lines[pivot.row][@word % line_words]
    word = (word & ~@mask) | pivot.picks
  }
}
