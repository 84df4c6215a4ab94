// Why no trial is lost or repeated as it's handed from the shortcut to the queue and the tally.
part of worker

// Each trial that was asked for is either counted by the shortcut, or handed to the queue.
proof fn divide_batch(
  run: Run,
  shortcut: Shortcut,
  batch: Batch,
  counts: Counts,
  first: Int,
  first_trial: Int,
  count: Int,
  sure: TrialSet,
  unsure: TrialSet,
) {
  require run.has_made(shortcut), first <= first_trial, 0 <= count <= width
  require counts.deadline == min(run.model.deadline, lane_limit), counts.hours == run.model.hours
  require every k in 0..width {
    Int(has_bit(sure, k)) + Int(has_bit(unsure, k)) == Int(k < count)
  }

  require every k in 0..width {
    if has_bit(sure, k) {
      shortcut.is_right(batch.finish, batch.critical, first_trial, k)
    }
  }

  claim every question: Question {
    run.count(question, first, first_trial + count)
      == run.count(question, first, first_trial)
        + counts.count_in(sure, batch.finish, batch.critical, about_arcs(question, shortcut.arc_of))
        + run.count_among(first_trial, unsure, question)
  } by {
    sure_trials_are_counted(run, shortcut, batch, counts, first_trial, sure, question)
    run.more_trials(question, first, first_trial, count)
    count_first(
      width,
      count,
      k => k < count and run.answer(first_trial + k, question),
      k => run.answer(first_trial + k, question),
    )
    questions.count_apart(
      width,
      k => k < count and run.answer(first_trial + k, question),
      k => has_bit(sure, k) and run.answer(first_trial + k, question),
      k => has_bit(unsure, k) and run.answer(first_trial + k, question),
    )
  }
}

proof fn sure_trials_are_counted(
  run: Run,
  shortcut: Shortcut,
  batch: Batch,
  counts: Counts,
  first_trial: Int,
  sure: TrialSet,
  question: Question,
) {
  require run.has_made(shortcut),
    counts.deadline == min(run.model.deadline, lane_limit),
    counts.hours == run.model.hours
  require every k in 0..width {
    if has_bit(sure, k) {
      shortcut.is_right(batch.finish, batch.critical, first_trial, k)
    }
  }

  spec asked = about_arcs(question, shortcut.arc_of)
  claim counts.count_in(sure, batch.finish, batch.critical, asked)
    == run.count_among(first_trial, sure, question)

  prove every k in 0..width {
    if has_bit(sure, k) {
      counts.answer(batch.finish, batch.critical, k, asked) == run.answer(first_trial + k, question)
    }
  } by {
    unfold shortcut.is_right(batch.finish, batch.critical, first_trial, k)
    unfold run.model.answer(run.sampler.seed, first_trial + k, question)
  }

  unfold run.count_among(first_trial, sure, question)
}
