// How the rounds of the elimination keep every strip in step with one model.

part of elimination

spec fn after_steps(model: Model, steps: [Step]) -> Model {
  claim result.lamp_count == model.lamp_count
    and identical(result.wiring, model.wiring)
    and result.words == model.words

  last = steps.last() else return model
  last.plan().after(after_steps(model, steps[..steps.size - 1]))
}

// Each of these steps can follow the ones before it, and they're all from one strip.
spec fn can_follow(model: Model, steps: [Step], strip: Int) -> Bool {
  every at, step in steps {
    step.word / line_words == strip and step.fits(after_steps(model, steps[..at]))
  }
}

spec fn marks_solved(is_solved: [Bool], model: Model) -> Bool {
  is_solved.size == model.wiring.size
    and every switch, flag in is_solved { flag == model.is_solved(switch) }
}

// A switch that's left out of `unsolved` has nothing to offer this strip.
spec fn has_all_candidates(unsolved: [Size], model: Model, strip: Int) -> Bool {
  every switch in 0..model.wiring.size {
    every bit in 0..line_bits {
      if model.cell(switch, strip * line_bits + bit) and not model.is_solved(switch) {
        unsolved.has(switch)
      }
    }
  }
}

proof fn candidates_stay_listed(step: Step, model: Model, unsolved: [Size], strip: Int) {
  require step.fits(model),
    has_all_candidates(unsolved, model, strip),
    step.word / line_words == strip,
    strip < model.words / line_words
  require model.wiring.size <= 1 << 56
  claim has_all_candidates(unsolved, step.plan().after(model), strip)

  plan = step.plan()
  next = plan.after(model)
  prove every switch in 0..model.wiring.size {
    every bit in 0..line_bits {
      if next.cell(switch, strip * line_bits + bit) and not next.is_solved(switch) {
        unsolved.has(switch)
      }
    }
  } by {
    lamp = strip * line_bits + bit
    if not unsolved.has(switch) and not next.is_solved(switch) {
      prove every each in 0..line_bits { not model.factor(switch, strip * line_bits + each) }

      parity.nothing(
        64,
        each => model.factor(switch, plan.word * 64 + each) and plan.mixed(model, each, lamp),
      )
      prove not plan.added(model, switch, lamp)
    }
  }
}

proof fn blank_word_is_done(model: Model, word: Int) {
  require model.is_sound_before(word),
    word < model.words,
    model.wiring.size <= 1 << 56,
    step.are_candidates([], model, word)
  claim model.is_sound_before(word + 1)
}

proof fn one_more_can_follow(model: Model, steps: [Step], last: Step, strip: Int) {
  require can_follow(model, steps, strip),
    last.word / line_words == strip,
    last.fits(after_steps(model, steps))
  claim can_follow(model, steps + [last], strip)
  claim identical(after_steps(model, steps + [last]), last.plan().after(after_steps(model, steps)))
}

// The last round found these steps for the model `before`, and they've finished its leader's strip.
spec fn is_round(leader: Int, before: Model, steps: [Step], wiring: [Wires]) -> Bool {
  identical(before.wiring, wiring)
    and before.words <= 1 << 56
    and can_follow(before, steps, leader - 1)
    and after_steps(before, steps).is_sound_before(leader * line_words)
    and (leader > 0
      or (steps.is_empty()
        and identical(before, Model.start(before.lamp_count, wiring, before.words))))
}

// At the start of a round, only the last leader has had its steps done. At first, no strip is
// filled.
spec fn Job.awaits(self, leader: Int, before: Model, steps: [Step]) -> Bool {
  @at < before.words / line_words
    and if leader == 0 {
      @strip.lines.is_empty()
    } else {
      @strip.shows(if @at == leader - 1 { after_steps(before, steps) } else { before }, @at)
    }
}

// At the end of a round, every strip has caught up, and the leader has gone on with steps of its
// own.
spec fn Job.has_worked(self, leader: Int, model: Model) -> Bool {
  if @at == leader {
    can_follow(model, @steps, leader)
      and after_steps(model, @steps).is_sound_before(leader * line_words + line_words)
      and @strip.shows(after_steps(model, @steps), @at)
  } else {
    @strip.shows(model, @at)
  }
}

spec fn all_await(jobs: [Job], leader: Int, before: Model, steps: [Step]) -> Bool {
  jobs.size * line_words == before.words and every place, job in jobs {
    job.at == jobs.size - 1 - place and job.awaits(leader, before, steps)
  }
}
