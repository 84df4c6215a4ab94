// Why no trial is lost or repeated as it's handed from the shortcut to the queue and the tally.
part of simulation

// The count for the trials that are in the tally, or are waiting in the queue.
spec fn taken(run: Run, queue: Queue, tally: Tally, question: Question) -> Int {
  tally.count(question) + count_waiting(run, queue.trials, queue.count, question)
}

spec fn count_waiting(run: Run, trials: [Size], count: Int, question: Question) -> Int {
  opaque

  claim count > 0 or result == 0

  range_list(0, count).count(at => 0 <= at < trials.size and run.answer(trials[at], question))
}

proof fn one_more_waiting(run: Run, trials: [Size], before: [Size], count: Int) {
  require 0 <= count < trials.size,
    before.size == trials.size,
    every at in 0..count { trials[at] == before[at] }
  claim every question: Question {
    count_waiting(run, trials, count + 1, question)
      == count_waiting(run, before, count, question) + Int(run.answer(trials[count], question))
  }
}

proof fn lanes_are_trials(run: Run, batch: Passes, durations: [Row], trials: [Size], count: Int) {
  require 0 <= count <= lanes,
    trials.size == lanes,
    batch.critical.size == run.model.plan.order.size
  require every k in 0..lanes {
    passes.column(durations, k) == drawn(run.model.estimates, run.sampler.seed, trials[k])
  }

  require every k in 0..lanes {
    batch.finish[k] == chains.finish_of(run.model.plan, passes.column(durations, k))
  }

  require every job, set in batch.critical {
    passes.marks_critical(run.model.plan, durations, set, job)
  }

  claim every question: Question {
    count_lanes(run.model, batch, count, question) == count_waiting(run, trials, count, question)
  } by {
    spec job = question.job()
    if run.model.plan.has_job(job) {
      unfold passes.marks_critical(run.model.plan, durations, batch.critical[job], job)
    }

    prove every k in 0..count {
      lane_answer(run.model, batch, k, question) == run.answer(trials[k], question)
    }
  }
}

// Each trial that was asked for is either counted by the shortcut, or handed to the queue.
proof fn divide_batch(
  run: Run,
  shortcut: Shortcut,
  batch: Batch,
  counts: Counts,
  first: Int,
  first_trial: Int,
  count: Int,
  sure: TrialSet,
  unsure: TrialSet,
) {
  require run.has_made(shortcut), first <= first_trial, 0 <= count <= width
  require counts.deadline == min(run.model.deadline, too_long), counts.hours == run.model.hours
  require every k in 0..width {
    Int(has_bit(sure, k)) + Int(has_bit(unsure, k)) == Int(k < count)
  }

  require every k in 0..width {
    if has_bit(sure, k) {
      shortcut.is_right(batch.finish, batch.critical, first_trial, k)
    }
  }

  claim every question: Question {
    run.count(question, first, first_trial + count)
      == run.count(question, first, first_trial)
        + counts.count_in(sure, batch.finish, batch.critical, about_arcs(question, shortcut.arc_of))
        + run.count_among(first_trial, unsure, question)
  } by {
    sure_trials_are_counted(run, shortcut, batch, counts, first_trial, sure, question)
    run.more_trials(question, first, first_trial, count)
    count_first(
      width,
      count,
      k => k < count and run.answer(first_trial + k, question),
      k => run.answer(first_trial + k, question),
    )
    questions.count_apart(
      width,
      k => k < count and run.answer(first_trial + k, question),
      k => has_bit(sure, k) and run.answer(first_trial + k, question),
      k => has_bit(unsure, k) and run.answer(first_trial + k, question),
    )
  }
}

proof fn sure_trials_are_counted(
  run: Run,
  shortcut: Shortcut,
  batch: Batch,
  counts: Counts,
  first_trial: Int,
  sure: TrialSet,
  question: Question,
) {
  require run.has_made(shortcut),
    counts.deadline == min(run.model.deadline, too_long),
    counts.hours == run.model.hours
  require every k in 0..width {
    if has_bit(sure, k) {
      shortcut.is_right(batch.finish, batch.critical, first_trial, k)
    }
  }

  spec asked = about_arcs(question, shortcut.arc_of)
  claim counts.count_in(sure, batch.finish, batch.critical, asked)
    == run.count_among(first_trial, sure, question)

  prove every k in 0..width {
    if has_bit(sure, k) {
      counts.answer(batch.finish, batch.critical, k, asked) == run.answer(first_trial + k, question)
    }
  } by {
    unfold shortcut.is_right(batch.finish, batch.critical, first_trial, k)
    unfold run.model.answer(run.sampler.seed, first_trial + k, question)
  }

  unfold run.count_among(first_trial, sure, question)
}

// Where the first `count` parts end.
spec fn end_of(parts: [Part], count: Int) -> Int {
  if 0 < count <= parts.size { parts[count - 1].end } else { 0 }
}

spec fn are_end_to_end(parts: [Part]) -> Bool {
  every at, part in parts { end_of(parts, at) == part.first <= part.end }
}

proof fn parts_add_up(run: Run, parts: [Part], tallies: [Tally], question: Question, count: Int) {
  require are_end_to_end(parts), tallies.size == parts.size, 0 <= count <= parts.size
  require every at, part in parts {
    tallies[at].count(question) == run.count(question, part.first, part.end)
  }

  claim tallies[..count].sum(tally => tally.count(question))
    == run.count(question, 0, end_of(parts, count))

  if count > 0 { parts_add_up(run, parts, tallies, question, count - 1) }
}
