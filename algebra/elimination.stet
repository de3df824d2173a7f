// Gaussian elimination over bits, which leaves its record in place. echelon.stet says how to read
// the result.
//
// Each switch starts with an equation, which is a row with a bit for each lamp that it flips. Lamps
// are eliminated a word at a time: up to 64 equations become that word's *pivots*, and are added
// into the other unsolved equations to cancel their lamps there.
//
// The equations are stored in *strips*. A strip has one line of each, so it fits a core's own
// cache, and the pivots of its eight words can be found without looking at any other. Then all the
// other strips repeat its steps, each on whichever core is free.

import cpu/simd512
import ./bits { Line, blank_line, line_words }
import ./echelon { Echelon, Strip }
import ./step { Step }
import ./sums { Target, Targets }
import ./wires { Wires }

// A strip that's being worked on. It has its own steps from when they're found until they're taken,
// and `rooms` has memory for their targets.
data Job { at: Size, strip: Strip, steps: List<Step> = [], rooms: List<List<Target>> = [] }

// A pivot always comes from the first equation that has one to give, and is its lowest lamp. That
// makes a switch redundant exactly when earlier ones can do what it does, as in a plain
// elimination.
pub fn eliminate(lamp_count: Size, wiring: [Wires]) -> Echelon {
  var pivot_lamps = bits.zeros(lamp_count)
  var pivot_switches = List<Size>.filled(lamp_count, 0)
  var is_solved = List.filled(wiring.size, false)

  // Cores take jobs from the front, so the long ones go there: first the leader's, and then those
  // of later strips. A strip's lamps are all eliminated once it has led, so it has little to do.
  count = pivot_lamps.size / line_words
  var jobs = List.filled_by(count, place => {
    Job { at: count - 1 - place, strip: Strip { lines: room_for<Line>(wiring.size) } }
  })

  // In each round, every strip repeats the last round's steps, and the leader goes on to find its
  // own. That way the other cores have work while it does.
  var steps = List<Step>()
  for leader in 0..count {
    jobs.swap(0, count - 1 - leader)
    jobs[0].rooms =
      List.filled_by(min(line_words, lamp_count.ceil_div(64)), _ => room_for<Target>(wiring.size))
    busy_count = if leader > 0 and steps.is_empty() { 1 } else { count }
    jobs[..busy_count].parallel_each((_, edit job) => {
      if leader == 0 { fill(edit job.strip.lines, wiring, job.at) }
      job.repeat(steps)
      if job.at == leader {
        job.steps = eliminate_strip(edit job.strip, job.at, is_solved, edit job.rooms)
      }
    })

    jobs[0].rooms.clear()
    steps = jobs[0].steps.take()
    jobs.swap(0, count - 1 - leader)
    for step in steps {
      pivot_lamps[step.word] = step.mask
      bits.each_in_word(step.mask, bit => {
        pivot_switches[step.word * 64 + bit] = step.switches[bit]
        is_solved[step.switches[bit]] = true
      })
    }
  }

  jobs.parallel_each((_, edit job) => job.repeat(steps))

  var strips = List<Strip>()
  while jobs.pop() is some(job) { strips.push(job.strip) }

  Echelon { strips, pivot_lamps, pivot_switches }
}

// Each thread keeps the memory that it has had, for its own later use. So the large lists all come
// from the caller's thread, whichever one fills them.
fn room_for<T: Owned>(count: Size) -> List<T> {
  var list = List<T>()
  list.reserve_exact(count)
  list
}

// Does steps that were found in another strip.
fn Job.repeat(edit self, steps: [Step]) {
  for step in steps {
    if step.word / line_words != @at { step.apply(edit @strip, @at) }
  }
}

// Writes one strip of the switches' equations.
simd fn fill(edit lines: List<Line>, wiring: [Wires], strip: Size) {
  simd512.enable()
  lines.grow_to(wiring.size, blank_line)
  for switch, wires in wiring { wires.flip_in_line(edit lines[switch], strip) }
}

// Eliminates a strip's lamps within that strip, and returns the steps that it took.
simd fn eliminate_strip(
  edit strip: Strip,
  at: Size,
  was_solved: [Bool],
  edit rooms: List<List<Target>>,
) -> List<Step> {
  simd512.enable()
  var is_solved = was_solved.list(), steps = List<Step>()

  // An equation that's blank here stays so, and needn't be looked at for each word.
  var unsolved = List.filled(strip.lines.size, Size(0)), kept: Size = 0
  for row, line in strip.lines {
    invariant kept <= row and bits.is_ascending(unsolved[..kept])
    invariant every i in 0..kept { unsolved[i] < row }

    unsolved[kept] = row
    kept += Int((not is_solved[row]) & (not bits.is_blank(line)))
  }

  unsolved.truncate(kept)
  for k in 0..line_words {
    lines = strip.lines[..]
    candidates = Targets.among(
      unsolved,
      row => if is_solved[row] { 0 } else { lines[row][k] },
      rooms.pop() else [],
    )
    if candidates.list.is_empty() { continue }

    step = Step.of(at * line_words + k, candidates)
    step.apply(edit strip, at)
    bits.each_in_word(step.mask, bit => is_solved[step.switches[bit]] = true)
    steps.push(step)
  }

  steps
}
