// Gaussian elimination over bits, which leaves its record in place. echelon.stet says how to read
// the result.
//
// Each switch starts with an equation, which is a row with a bit for each lamp that it flips. Lamps
// are eliminated a word at a time: up to 64 equations become that word's *pivots*, and are added
// into the other unsolved equations to cancel their lamps there.
//
// The equations are stored in *strips*. A strip has one line of each, so it fits a core's own
// cache, and the pivots of its eight words can be found without looking at any other. Then all the
// other strips repeat its steps, each on whichever core is free.

import masks
import cpu/simd512
import ./bits { Line, blank_line, line_words }
import ./echelon { Echelon, Strip }
import ./sums { Batch, Target, Targets }
import ./wires { Wires }

// What was done to eliminate one word's lamps.
data Step {
  word: Size,

  // The lamps that became pivots, and for each of those bits, the switch whose equation it took.
  mask: u64,
  switches: [Size; 64],

  // How the pivots' equations are added to each other, so that each has just one of those lamps.
  mixing: Targets,

  // The other equations that had any of those lamps.
  others: Batch,
}

// A strip that's being worked on. It has its own steps from when they're found until they're taken,
// and `rooms` has memory for their targets.
data Job { at: Size, strip: Strip, steps: List<Step> = [], rooms: List<List<Target>> = [] }

// A pivot always comes from the first equation that has one to give, and is its lowest lamp. That
// makes a switch redundant exactly when earlier ones can do what it does, as in a plain
// elimination.
pub fn eliminate(lamp_count: Size, wiring: [Wires]) -> Echelon {
  var pivot_lamps = bits.zeros(lamp_count)
  var pivot_switches = List<Size>.filled(lamp_count, 0)
  var is_solved = List.filled(wiring.size, false)

  // Cores take jobs from the front, so the long ones go there: first the leader's, and then those
  // of later strips. A strip's lamps are all eliminated once it has led, so it has little to do.
  count = pivot_lamps.size / line_words
  var jobs = List.filled_by(count, place => {
    Job { at: count - 1 - place, strip: Strip { lines: room_for<Line>(wiring.size) } }
  })

  // In each round, every strip repeats the last round's steps, and the leader goes on to find its
  // own. That way the other cores have work while it does.
  var steps = List<Step>()
  for leader in 0..count {
    jobs.swap(0, count - 1 - leader)
    jobs[0].rooms =
      List.filled_by(min(line_words, lamp_count.ceil_div(64)), _ => room_for<Target>(wiring.size))
    busy_count = if leader > 0 and steps.is_empty() { 1 } else { count }
    jobs[..busy_count].parallel_each((_, edit job) => {
      if leader == 0 { fill(edit job.strip.lines, wiring, job.at) }
      job.repeat(steps)
      if job.at == leader {
        job.steps = eliminate_strip(edit job.strip, job.at, is_solved, edit job.rooms)
      }
    })

    jobs[0].rooms.clear()
    steps = jobs[0].steps.take()
    jobs.swap(0, count - 1 - leader)
    for step in steps {
      pivot_lamps[step.word] = step.mask
      bits.each_in_word(step.mask, bit => {
        pivot_switches[step.word * 64 + bit] = step.switches[bit]
        is_solved[step.switches[bit]] = true
      })
    }
  }

  jobs.parallel_each((_, edit job) => job.repeat(steps))

  var strips = List<Strip>()
  while jobs.pop() is some(job) { strips.push(job.strip) }

  Echelon { strips, pivot_lamps, pivot_switches }
}

// Each thread keeps the memory that it has had, for its own later use. So the large lists all come
// from the caller's thread, whichever one fills them.
fn room_for<T: Owned>(count: Size) -> List<T> {
  var list = List<T>()
  list.reserve_exact(count)
  list
}

// Does steps that were found in another strip.
fn Job.repeat(edit self, steps: [Step]) {
  for step in steps {
    if step.word / line_words != @at { step.apply(edit @strip, @at) }
  }
}

// Writes one strip of the switches' equations.
simd fn fill(edit lines: List<Line>, wiring: [Wires], strip: Size) {
  simd512.enable()
  lines.grow_to(wiring.size, blank_line)
  for switch, wires in wiring { wires.flip_in_line(edit lines[switch], strip) }
}

// Eliminates a strip's lamps within that strip, and returns the steps that it took.
simd fn eliminate_strip(
  edit strip: Strip,
  at: Size,
  was_solved: [Bool],
  edit rooms: List<List<Target>>,
) -> List<Step> {
  simd512.enable()
  var is_solved = was_solved.list(), steps = List<Step>()

  // An equation that's blank here stays so, and needn't be looked at for each word.
  var unsolved = List.filled(strip.lines.size, Size(0)), kept: Size = 0
  for row, line in strip.lines {
    invariant kept <= row and bits.is_ascending(unsolved[..kept])
    invariant every i in 0..kept { unsolved[i] < row }

    unsolved[kept] = row
    kept += Int((not is_solved[row]) & (not bits.is_blank(line)))
  }

  unsolved.truncate(kept)
  for k in 0..line_words {
    lines = strip.lines[..]
    candidates = Targets.among(
      unsolved,
      row => if is_solved[row] { 0 } else { lines[row][k] },
      rooms.pop() else [],
    )
    if candidates.list.is_empty() { continue }

    step = plan_step(at * line_words + k, candidates)
    step.apply(edit strip, at)
    bits.each_in_word(step.mask, bit => is_solved[step.switches[bit]] = true)
    steps.push(step)
  }

  steps
}

// Each candidate is an unsolved equation, whose picks are its lamps in this word.
simd fn plan_step(word: Size, take candidates: Targets) -> Step {
  simd512.enable()
  var mask: u64 = 0, switches = [Size(0); 64]

  // Each pivot's word, solved for its lamp. A column that's in `mask` no longer stands for its
  // lamp, but for the equation that its pivot started as.
  var solved = [u64(0); 64]

  // Each lamp that's still free has a set of lamps, of which every pivot has an even number. A
  // candidate with an odd number is no sum of the pivots, and would be left with that lamp.
  var tests = [u64(0); 64], free = candidates.picked
  bits.each_in_word(free, bit => tests[bit] = u64(1) << bit)

  var others = candidates, at: Size = 0
  while at < others.list.size and mask != free {
    decreases others.list.size - at
    invariant every bit in 0..64 {
      if has_bit(mask, bit) {
        tests[bit] == 0 and every target in others.list[at..] { target.row != switches[bit] }
      }
    }

    invariant are_apart(mask, switches)
    invariant at <= others.list.size

    Target { row, picks } = others.list[at]
    left = masks.bitmask_x64(bit => (picks & tests[bit]).count_ones() % 2 == 1)
    if left == 0 {
      at += 1 + count_passing(others.list[at + 1..], tests, free ^ mask)
      continue
    }

    pivot = left.trailing_zeros()
    test_of_pivot = tests[pivot]
    spec tests_before = tests
    for bit in 0..64 {
      invariant every each in 0..64 {
        tests[each]
          == tests_before[each]
            ^ (if each < bit and has_bit(left, each) { test_of_pivot } else { 0 })
      }

      tests[bit] ^= if ((left >> bit) & 1) == 1 { test_of_pivot } else { 0 }
    }

    // Substitute the earlier pivots into this equation, and then this one into them.
    var equation = picks & ~mask
    for bit in 0..64 {
      equation ^= if ((picks >> bit) & 1) == 1 { solved[bit] } else { 0 }
    }

    rest = equation ^ (u64(1) << pivot)
    for bit in 0..64 {
      solved[bit] ^= if ((solved[bit] >> pivot) & 1) == 1 { rest } else { 0 }
    }

    solved[pivot] = equation
    switches[pivot] = row
    mask |= u64(1) << pivot
    others.skip(at)
    at += 1
  }

  mixing = Targets.of_bits(mask, bit => {
    Target { row: switches[bit], picks: (solved[bit] & mask) ^ (u64(1) << bit) }
  })

  Step { word, mask, switches, mixing, others: Batch.of(others) }
}

// No switch is the pivot of two lamps.
spec fn are_apart(mask: u64, switches: [Size; 64]) -> Bool {
  every one in 0..64 {
    every other in 0..64 {
      if has_bit(mask, one) and has_bit(mask, other) and one != other {
        switches[one] != switches[other]
      }
    }
  }
}

// Returns how many candidates in a row have an even number in each test. If some lamp can't be a
// pivot, that's all the rest, so this packs the `open` tests together to run only those.
simd fn count_passing(candidates: [Target], tests: [u64; 64], open: u64) -> Size {
  simd512.enable()
  var packed = [blank_line; 64 / line_words], count: Size = 0
  bits.each_in_word(open, bit => {
    packed[count / line_words][count % line_words] = tests[bit]
    count += 1
  })

  for at, candidate in candidates {
    for some_tests in packed[..count.ceil_div(line_words)] {
      var odd: u8 = 0
      for k in 0..line_words {
        odd |= if ((candidate.picks & some_tests[k]).count_ones() & 1) == 1 {
          u8(1) << k
        } else {
          0
        }
      }

      if odd != 0 { return at }
    }
  }

  candidates.size
}

// Does the step in one strip.
simd fn Step.apply(self, edit strip: Strip, at: Size) {
  simd512.enable()
  var sources = [blank_line; 64]
  bits.each_in_word(@mask, bit => sources[bit] = strip.lines[@switches[bit]])

  // On a board such as a grid, most lines are blank.
  if bits.are_blank(sources) { return }

  strip.mark_used_by(@word)
  edit lines = strip.lines[..]
  @mixing.add_to(edit lines, sources)
  if at < @word / line_words { return }

  // The other equations keep their bits in the pivots' columns, as a record of what was added.
  ahead = echelon.columns_ahead(@word, @mask, at)
  bits.each_in_word(@mask, bit => sources[bit] = bits.masked(lines[@switches[bit]], ahead))
  if not bits.are_blank(sources) { @others.add_to(edit lines, sources) }

  // In the pivots' own columns, each now has just its own bit. The mixing is recorded there
  // instead.
  if at == @word / line_words {
    for pivot in @mixing.list {
      edit word = lines[pivot.row][@word % line_words]
      word = (word & ~@mask) | pivot.picks
    }
  }
}
