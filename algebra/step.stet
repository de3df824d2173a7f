// One step of the elimination, which finds a word's pivots and cancels their lamps elsewhere.

import masks
import cpu/simd512
import ./bits { blank_line, line_words }
import ./echelon { Strip }
import ./sums { Batch, Target, Targets }

// What was done to eliminate one word's lamps.
pub data Step {
  word: Size,

  // The lamps that became pivots, and for each of those bits, the switch whose equation it took.
  mask: u64,
  switches: [Size; 64],

  // How the pivots' equations are added to each other, so that each has just one of those lamps.
  mixing: Targets,

  // The other equations that had any of those lamps.
  others: Batch,
}

// Each candidate is an unsolved equation, whose picks are its lamps in this word.
pub simd fn Step.of(word: Size, take candidates: Targets) -> Step {
  simd512.enable()
  var mask: u64 = 0, switches = [Size(0); 64]

  // Each pivot's word, solved for its lamp. A column that's in `mask` no longer stands for its
  // lamp, but for the equation that its pivot started as.
  var solved = [u64(0); 64]

  // Each lamp that's still free has a set of lamps, of which every pivot has an even number. A
  // candidate with an odd number is no sum of the pivots, and would be left with that lamp.
  var tests = [u64(0); 64], free = candidates.picked
  bits.each_in_word(free, bit => tests[bit] = u64(1) << bit)

  var others = candidates, at: Size = 0
  while at < others.list.size and mask != free {
    decreases others.list.size - at
    invariant every bit in 0..64 {
      if has_bit(mask, bit) {
        tests[bit] == 0 and every target in others.list[at..] { target.row != switches[bit] }
      }
    }

    invariant are_apart(mask, switches)
    invariant at <= others.list.size

    Target { row, picks } = others.list[at]
    left = masks.bitmask_x64(bit => (picks & tests[bit]).count_ones() % 2 == 1)
    if left == 0 {
      at += 1 + count_passing(others.list[at + 1..], tests, free ^ mask)
      continue
    }

    pivot = left.trailing_zeros()
    test_of_pivot = tests[pivot]
    spec tests_before = tests
    for bit in 0..64 {
      invariant every each in 0..64 {
        tests[each]
          == tests_before[each]
            ^ (if each < bit and has_bit(left, each) { test_of_pivot } else { 0 })
      }

      tests[bit] ^= if ((left >> bit) & 1) == 1 { test_of_pivot } else { 0 }
    }

    // Substitute the earlier pivots into this equation, and then this one into them.
    var equation = picks & ~mask
    for bit in 0..64 {
      equation ^= if ((picks >> bit) & 1) == 1 { solved[bit] } else { 0 }
    }

    rest = equation ^ (u64(1) << pivot)
    for bit in 0..64 {
      solved[bit] ^= if ((solved[bit] >> pivot) & 1) == 1 { rest } else { 0 }
    }

    solved[pivot] = equation
    switches[pivot] = row
    mask |= u64(1) << pivot
    others.skip(at)
    at += 1
  }

  mixing = Targets.of_bits(mask, bit => {
    Target { row: switches[bit], picks: (solved[bit] & mask) ^ (u64(1) << bit) }
  })

  Step { word, mask, switches, mixing, others: Batch.of(others) }
}

// No switch is the pivot of two lamps.
spec fn are_apart(mask: u64, switches: [Size; 64]) -> Bool {
  every one in 0..64 {
    every other in 0..64 {
      if has_bit(mask, one) and has_bit(mask, other) and one != other {
        switches[one] != switches[other]
      }
    }
  }
}

// Returns how many candidates in a row have an even number in each test. If some lamp can't be a
// pivot, that's all the rest, so this packs the `open` tests together to run only those.
simd fn count_passing(candidates: [Target], tests: [u64; 64], open: u64) -> Size {
  simd512.enable()
  var packed = [blank_line; 64 / line_words], count: Size = 0
  bits.each_in_word(open, bit => {
    packed[count / line_words][count % line_words] = tests[bit]
    count += 1
  })

  for at, candidate in candidates {
    for some_tests in packed[..count.ceil_div(line_words)] {
      var odd: u8 = 0
      for k in 0..line_words {
        odd |= if ((candidate.picks & some_tests[k]).count_ones() & 1) == 1 {
          u8(1) << k
        } else {
          0
        }
      }

      if odd != 0 { return at }
    }
  }

  candidates.size
}

// Does the step in one strip.
pub simd fn Step.apply(self, edit strip: Strip, at: Size) {
  simd512.enable()
  var sources = [blank_line; 64]
  bits.each_in_word(@mask, bit => sources[bit] = strip.lines[@switches[bit]])

  // On a board such as a grid, most lines are blank.
  if bits.are_blank(sources) { return }

  strip.mark_used_by(@word)
  edit lines = strip.lines[..]
  @mixing.add_to(edit lines, sources)
  if at < @word / line_words { return }

  // The other equations keep their bits in the pivots' columns, as a record of what was added.
  ahead = echelon.columns_ahead(@word, @mask, at)
  bits.each_in_word(@mask, bit => sources[bit] = bits.masked(lines[@switches[bit]], ahead))
  if not bits.are_blank(sources) { @others.add_to(edit lines, sources) }

  // In the pivots' own columns, each now has just its own bit. The mixing is recorded there
  // instead.
  if at == @word / line_words {
    for pivot in @mixing.list {
      edit word = lines[pivot.row][@word % line_words]
      word = (word & ~@mask) | pivot.picks
    }
  }
}
