// Gaussian elimination over bits, which leaves its record in place. echelon.stet says how to read
// the result.
//
// Each switch starts with an equation, which is a row with a bit for each lamp that it flips. Lamps
// are eliminated a word at a time: up to 64 equations become that word's *pivots*, and are added
// into the other unsolved equations to cancel their lamps there.
//
// The equations are stored in *strips*. A strip has one line of each, so it fits a core's own
// cache, and the pivots of its eight words can be found without looking at any other. Then all the
// other strips repeat its steps, each on whichever core is free.

part proofs/elimination

import cpu/simd512
import ./bits { Line, blank_line, holds_in, line_bits, line_words }
import ./echelon { Echelon, Strip, marks_pivots }
import ./model { Model }
import ./parity
import ./plan
import ./step { Step }
import ./sums { Target, Targets, picks_for }
import ./wires { Wires }

// A strip that's being worked on. It has its own steps from when they're found until they're taken,
// and `rooms` has memory for their targets.
data Job { at: Size, strip: Strip, steps: List<Step> = [], rooms: List<List<Target>> = [] }

// A pivot always comes from the first equation that has one to give, and is its lowest lamp. That
// makes a switch redundant exactly when earlier ones can do what it does, as in a plain
// elimination.
internal fn eliminate(lamp_count: Size, wiring: [Wires]) -> Echelon {
  proved require wires.are_on_board(wiring, lamp_count)
  claim result.model.lamp_count == lamp_count and identical(result.model.wiring, wiring)

  var pivot_lamps = bits.zeros(lamp_count)
  var pivot_switches = List<Size>.filled(lamp_count, 0)
  var is_solved = List.filled(wiring.size, false)

  // Cores take jobs from the front, so the long ones go there: first the leader's, and then those
  // of later strips. A strip's lamps are all eliminated once it has led, so it has little to do.
  count = pivot_lamps.size / line_words
  var jobs = List.filled_by(count, place => {
    Job { at: count - 1 - place, strip: Strip { lines: room_for<Line>(wiring.size) } }
  })

  proof model.start_is_sound(lamp_count, wiring, pivot_lamps.size)
  var before: ProofOnly<Model> = proof_only(Model.start(lamp_count, wiring, pivot_lamps.size))
  var steps = List<Step>()
  for leader in 0..count {
    // The last leader is a round ahead of the other strips, and the pivots are marked up to it.
    invariant is_round(leader, before, steps, wiring)
      and all_await(jobs, leader, before, steps)
      and marks_solved(is_solved, after_steps(before, steps))
      and marks_pivots(pivot_lamps, pivot_switches, after_steps(before, steps))

    found = run_round(edit jobs, leader, steps, lamp_count, wiring, is_solved, before)
    before = proof_only(after_steps(before, steps))
    steps = found
    for done, step in steps {
      so_far: ProofOnly<Model> = proof_only(after_steps(before, steps[..done]))
      mark_pivots(edit pivot_lamps, edit pivot_switches, step, so_far)
      mark_solved(edit is_solved, step, so_far)
    }
  }

  finished: ProofOnly<Model> = proof_only(after_steps(before, steps))
  spec waiting = jobs
  jobs.parallel_each((place, edit job) => {
    invariant every each in 0..count {
      if each < place {
        jobs[each].strip.shows(finished, count - 1 - each)
      } else {
        identical(jobs[each], waiting[each])
      }
    }

    job.repeat(steps, count - 1, before)
  })

  var strips = List<Strip>()
  while jobs.pop() is some(job) { strips.push(job.strip) }

  Echelon.of(strips, pivot_lamps, pivot_switches, finished)
}

// In each round, every strip repeats the last round's steps, and the leader goes on to find its
// own, which this returns. That way the other cores have work while it does.
fn run_round(
  edit jobs: [Job],
  leader: Size,
  steps: [Step],
  lamp_count: Size,
  wiring: [Wires],
  is_solved: [Bool],
  before: ProofOnly<Model>,
) -> List<Step> {
  proved require leader < jobs.size
    and is_round(leader, before, steps, wiring)
    and all_await(jobs, leader, before, steps)
  proved require marks_solved(is_solved, after_steps(before, steps))
  claim is_round(leader + 1, after_steps(before, steps), result, wiring)
  claim all_await(jobs, leader + 1, after_steps(before, steps), result)

  home = jobs.size - 1 - leader
  jobs.swap(0, home)
  jobs[0].rooms =
    List.filled_by(min(line_words, lamp_count.ceil_div(64)), _ => room_for<Target>(wiring.size))
  busy_count = if leader > 0 and steps.is_empty() { 1 } else { jobs.size }
  spec waiting = jobs

  jobs[..busy_count].parallel_each((place, edit job) => {
    invariant every each in 0..waiting.size {
      if each < place {
        jobs[each].at == waiting[each].at
          and jobs[each].has_worked(leader, after_steps(before, steps))
      } else {
        identical(jobs[each], waiting[each])
      }
    }

    job.work(leader, steps, wiring, is_solved, before)
  })

  jobs[0].rooms.clear()
  found = jobs[0].steps.take()
  jobs.swap(0, home)
  found
}

fn Job.work(
  edit self,
  leader: Size,
  steps: [Step],
  wiring: [Wires],
  is_solved: [Bool],
  before: ProofOnly<Model>,
) {
  proved require is_round(leader, before, steps, wiring) and @awaits(leader, before, steps)
  proved require marks_solved(is_solved, after_steps(before, steps))
  claim @at == old @at and @has_worked(leader, after_steps(before, steps))

  if leader == 0 { fill(edit @strip.lines, wiring, @at) }

  @repeat(steps, leader - 1, before)
  if @at == leader {
    @steps = eliminate_strip(
      edit @strip,
      @at,
      is_solved,
      edit @rooms,
      proof_only(after_steps(before, steps)),
    )
  }
}

// Each thread keeps the memory that it has had, for its own later use. So the large lists all come
// from the caller's thread, whichever one fills them.
fn room_for<T: Owned>(count: Size) -> List<T> {
  var list = List<T>()
  list.reserve_exact(count)
  list
}

// Does some steps, unless this is the strip that they were found in.
fn Job.repeat(edit self, steps: [Step], found_in: Int, before: ProofOnly<Model>) {
  proved require can_follow(before, steps, found_in)
  proved require @strip.shows(
    if @at == found_in { after_steps(before, steps) } else { before },
    @at,
  )
  claim @at == old @at and @strip.shows(after_steps(before, steps), @at)

  if @at == found_in { return }

  for done, step in steps {
    step.apply(edit @strip, @at, proof_only(after_steps(before, steps[..done])))
  }
}

// Writes one strip of the switches' equations.
simd fn fill(edit lines: List<Line>, wiring: [Wires], strip: Size) {
  proved require lines.is_empty()
  claim lines.size == wiring.size
  claim every switch in 0..wiring.size {
    every bit in 0..line_bits {
      holds_in(lines, switch, bit) == wiring[switch].has(strip * line_bits + bit)
    }
  }

  simd512.enable()
  lines.grow_to(wiring.size, blank_line)
  for next, flipped in wiring { flipped.flip_in_line(edit lines[next], strip) }
}

// Eliminates a strip's lamps within that strip, and returns the steps that it took.
simd fn eliminate_strip(
  edit strip: Strip,
  at: Size,
  was_solved: [Bool],
  edit rooms: List<List<Target>>,
  before: ProofOnly<Model>,
) -> List<Step> {
  proved require before.is_sound_before(at * line_words)
    and strip.shows(before, at)
    and marks_solved(was_solved, before)
  claim can_follow(before, result, at) and strip.shows(after_steps(before, result), at)
  claim after_steps(before, result).is_sound_before(at * line_words + line_words)

  simd512.enable()
  var is_solved = was_solved.list(), steps = List<Step>(), now = before
  unsolved = unsolved_in(strip.lines, is_solved)
  for k in 0..line_words {
    invariant can_follow(before, steps, at) and identical(now, after_steps(before, steps))
    invariant now.is_sound_before(at * line_words + k)
    invariant strip.shows(now, at)
      and marks_solved(is_solved, now)
      and has_all_candidates(unsolved, now, at)

    word = at * line_words + k
    candidates = candidates_in(strip.lines, k, unsolved, is_solved, rooms.pop() else [])
    prove every switch: Size {
      every bit in 0..64 {
        has_bit(picks_for(candidates.list, switch), bit)
          == (not now.is_solved(switch) and now.cell(switch, word * 64 + bit))
      }
    } by {
      prove switch >= strip.lines.size
        or holds_in(strip.lines, switch, k * 64 + bit)
          == now.cell(switch, at * line_bits + (k * 64 + bit))
    }

    if candidates.list.is_empty() {
      proof blank_word_is_done(now, word)
      continue
    }

    spec offered = candidates.list
    found = Step.of(word, candidates)
    proof step.planned_step_fits(found, offered, now)
    proof plan.step_is_sound(found.plan(), now)
    proof candidates_stay_listed(found, now, unsolved, at)
    proof one_more_can_follow(before, steps, found, at)
    found.apply(edit strip, at, now)
    mark_solved(edit is_solved, found, now)
    now = proof_only(found.plan().after(now))
    steps.push(found)
  }

  steps
}

// An equation that's blank in a strip stays so, and needn't be looked at for each word.
inline fn unsolved_in(lines: [Line], is_solved: [Bool]) -> List<Size> {
  claim bits.is_ascending(result) and every row in result { row < lines.size }
  claim every row in 0..lines.size {
    every bit in 0..line_bits {
      if holds_in(lines, row, bit) and is_solved.get(row) == false { result.has(row) }
    }
  }

  var unsolved = List.filled(lines.size, Size(0)), kept: Size = 0
  for next, line in lines {
    unsolved[kept] = next
    kept += Int((not is_solved[next]) & (not bits.is_blank(line)))
  }

  unsolved.truncate(kept)
  unsolved
}

// Returns the unsolved equations that have any lamp in word `k` of their lines.
inline fn candidates_in(
  lines: [Line],
  k: Size,
  rows: [Size],
  is_solved: [Bool],
  take room: List<Target>,
) -> Targets {
  proved require bits.is_ascending(rows)
    and k < line_words
    and is_solved.size == lines.size
    and every row in rows { row < lines.size }
  claim sums.are_in_order(result.list)
  claim every row: Size {
    picks_for(result.list, row)
      == if rows.has(row) and not is_solved[row] { lines[row][k] } else { 0 }
  }

  Targets.among(rows, row => if is_solved[row] { 0 } else { lines[row][k] }, room)
}

inline fn mark_solved(edit is_solved: [Bool], found: Step, before: ProofOnly<Model>) {
  proved require found.fits(before) and marks_solved(is_solved, before)
  claim marks_solved(is_solved, found.plan().after(before))

  bits.each_in_word(found.mask, bit => {
    invariant every switch, flag in is_solved {
      flag == (before.is_solved(switch) or 0 <= found.plan().bit_for(switch) < bit)
    }

    is_solved[found.switches[bit]] = true
  })
}

inline fn mark_pivots(
  edit lamps: [u64],
  edit switches: [Size],
  found: Step,
  before: ProofOnly<Model>,
) {
  proved require found.fits(before) and marks_pivots(lamps, switches, before)
  claim marks_pivots(lamps, switches, found.plan().after(before))

  first = found.word * 64
  lamps[found.word] = found.mask
  bits.each_in_word(found.mask, bit => {
    invariant every done in 0..bit {
      if has_bit(found.mask, done) {
        first + done < switches.size and switches[first + done] == found.switches[done]
      }
    }

    invariant every lamp in 0..min(first, switches.size) { switches[lamp] == (old switches)[lamp] }

    switches[first + bit] = found.switches[bit]
  })
}
