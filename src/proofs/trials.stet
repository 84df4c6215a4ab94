// Why no trial is lost or repeated as it's handed from the shortcut to the queue and the tally.
part of simulation

spec fn Run.answer(self, trial: Int, question: Question) -> Bool {
  @model.answer(@sampler.seed, trial, question)
}

// The count for the trials that are in the tally, or are waiting in the queue.
spec fn Run.taken(self, queue: Queue, tally: Tally, question: Question) -> Int {
  tally.count(question) + @count_waiting(queue.trials, queue.count, question)
}

spec fn Run.count_waiting(self, trials: [Size], count: Int, question: Question) -> Int {
  opaque

  claim count > 0 or result == 0

  range_list(0, count).count(at => 0 <= at < trials.size and @answer(trials[at], question))
}

// The count for some of a batch's trials.
spec fn Run.count_among(self, first_trial: Int, trials: TrialSet, question: Question) -> Int {
  opaque

  claim trials != 0 or result == 0

  range_list(0, width).count(k => has_bit(trials, k) and @answer(first_trial + k, question))
}

proof fn Run.one_more_trial(self, first: Int, trial: Int) {
  require first <= trial
  claim every question: Question {
    @count(question, first, trial + 1)
      == @count(question, first, trial) + Int(@answer(trial, question))
  }
}

proof fn Run.more_trials(self, question: Question, first: Int, middle: Int, count: Int) {
  require first <= middle, count >= 0
  claim @count(question, first, middle + count)
    == @count(question, first, middle)
      + range_list(0, count).count(k => @answer(middle + k, question))

  if count > 0 {
    @more_trials(question, first, middle, count - 1)
    @one_more_trial(first, middle + count - 1)
  }
}

proof fn Run.one_more_waiting(self, trials: [Size], before: [Size], count: Int) {
  require 0 <= count < trials.size,
    before.size == trials.size,
    every at in 0..count { trials[at] == before[at] }
  claim every question: Question {
    @count_waiting(trials, count + 1, question)
      == @count_waiting(before, count, question) + Int(@answer(trials[count], question))
  }
}

proof fn Run.one_fewer_among(self, first_trial: Int, trials: TrialSet, rest: TrialSet, lane: Int) {
  require has_bit(trials, lane),
    every k in 0..width { has_bit(rest, k) == (has_bit(trials, k) and k != lane) }
  claim every question: Question {
    @count_among(first_trial, trials, question)
      == @count_among(first_trial, rest, question) + Int(@answer(first_trial + lane, question))
  } by {
    count_differs_at(
      range_list(0, width),
      lane,
      k => has_bit(trials, k) and @answer(first_trial + k, question),
      k => has_bit(rest, k) and @answer(first_trial + k, question),
    )
  }
}

proof fn Run.lanes_are_trials(self, batch: Passes, durations: [Row], trials: [Size], count: Int) {
  require 0 <= count <= lanes, trials.size == lanes, batch.critical.size == @model.plan.order.size
  require every k in 0..lanes {
    passes.column(durations, k) == drawn(@model.estimates, @sampler.seed, trials[k])
  }

  require every k in 0..lanes {
    batch.finish[k] == chains.finish_of(@model.plan, passes.column(durations, k))
  }

  require every job, set in batch.critical {
    passes.marks_critical(@model.plan, durations, set, job)
  }

  claim every question: Question {
    count_lanes(@model, batch, count, question) == @count_waiting(trials, count, question)
  } by {
    spec job = question.job()
    if @model.plan.has_job(job) {
      unfold passes.marks_critical(@model.plan, durations, batch.critical[job], job)
    }

    prove every k in 0..count {
      lane_answer(@model, batch, k, question) == @answer(trials[k], question)
    }
  }
}

// Each trial that was asked for is either counted by the shortcut, or handed to the queue.
proof fn Run.divide_batch(
  self,
  shortcut: Shortcut,
  batch: Batch,
  counts: Counts,
  first: Int,
  first_trial: Int,
  count: Int,
  sure: TrialSet,
  unsure: TrialSet,
) {
  require @has_made(shortcut), first <= first_trial, 0 <= count <= width
  require counts.deadline == min(@model.deadline, too_long), counts.hours == @model.hours
  require every k in 0..width {
    Int(has_bit(sure, k)) + Int(has_bit(unsure, k)) == Int(k < count)
  }

  require every k in 0..width {
    if has_bit(sure, k) {
      shortcut.is_right(batch.finish, batch.critical, first_trial, k)
    }
  }

  claim every question: Question {
    @count(question, first, first_trial + count)
      == @count(question, first, first_trial)
        + counts.count_in(sure, batch.finish, batch.critical, about_arcs(question, shortcut.arc_of))
        + @count_among(first_trial, unsure, question)
  } by {
    @sure_trials_are_counted(shortcut, batch, counts, first_trial, sure, question)
    @more_trials(question, first, first_trial, count)
    count_first(
      width,
      count,
      k => k < count and @answer(first_trial + k, question),
      k => @answer(first_trial + k, question),
    )
    questions.count_apart(
      width,
      k => k < count and @answer(first_trial + k, question),
      k => has_bit(sure, k) and @answer(first_trial + k, question),
      k => has_bit(unsure, k) and @answer(first_trial + k, question),
    )
  }
}

proof fn Run.sure_trials_are_counted(
  self,
  shortcut: Shortcut,
  batch: Batch,
  counts: Counts,
  first_trial: Int,
  sure: TrialSet,
  question: Question,
) {
  require @has_made(shortcut),
    counts.deadline == min(@model.deadline, too_long),
    counts.hours == @model.hours
  require every k in 0..width {
    if has_bit(sure, k) {
      shortcut.is_right(batch.finish, batch.critical, first_trial, k)
    }
  }

  spec asked = about_arcs(question, shortcut.arc_of)
  claim counts.count_in(sure, batch.finish, batch.critical, asked)
    == @count_among(first_trial, sure, question)

  prove every k in 0..width {
    if has_bit(sure, k) {
      counts.answer(batch.finish, batch.critical, k, asked) == @answer(first_trial + k, question)
    }
  } by {
    unfold shortcut.is_right(batch.finish, batch.critical, first_trial, k)
    unfold @model.answer(@sampler.seed, first_trial + k, question)
  }

  unfold @count_among(first_trial, sure, question)
}

// Where the first `count` parts end.
spec fn end_of(parts: [Part], count: Int) -> Int {
  if 0 < count <= parts.size { parts[count - 1].end } else { 0 }
}

spec fn are_end_to_end(parts: [Part]) -> Bool {
  every at, part in parts { end_of(parts, at) == part.first <= part.end }
}

proof fn Run.parts_add_up(self, parts: [Part], tallies: [Tally], question: Question, count: Int) {
  require are_end_to_end(parts), tallies.size == parts.size, 0 <= count <= parts.size
  require every at, part in parts {
    tallies[at].count(question) == @count(question, part.first, part.end)
  }

  claim tallies[..count].sum(tally => tally.count(question))
    == @count(question, 0, end_of(parts, count))

  if count > 0 { @parts_add_up(parts, tallies, question, count - 1) }
}
