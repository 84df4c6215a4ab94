// Why the trials that wait in the queue are the ones that its batch then counts.
part of queue

import ../chains

spec fn count_waiting(run: Run, trials: [Size], count: Int, question: Question) -> Int {
  opaque

  claim count > 0 or result == 0

  range_list(0, count).count(at => 0 <= at < trials.size and run.answer(trials[at], question))
}

proof fn one_more_waiting(run: Run, trials: [Size], before: [Size], count: Int) {
  require 0 <= count < trials.size,
    before.size == trials.size,
    every at in 0..count { trials[at] == before[at] }
  claim every question: Question {
    count_waiting(run, trials, count + 1, question)
      == count_waiting(run, before, count, question) + Int(run.answer(trials[count], question))
  }
}

proof fn lanes_are_trials(run: Run, batch: Passes, durations: [Row], trials: [Size], count: Int) {
  require 0 <= count <= lanes,
    trials.size == lanes,
    batch.critical.size == run.model.plan.order.size
  require every k in 0..lanes {
    passes.column(durations, k) == drawn(run.model.estimates, run.sampler.seed, trials[k])
  }

  require every k in 0..lanes {
    batch.finish[k] == chains.finish_of(run.model.plan, passes.column(durations, k))
  }

  require every job, set in batch.critical {
    passes.marks_critical(run.model.plan, durations, set, job)
  }

  claim every question: Question {
    count_lanes(run.model, batch, count, question) == count_waiting(run, trials, count, question)
  } by {
    prove every k in 0..count {
      lane_answer(run.model, batch, k, question) == run.answer(trials[k], question)
    }
  }
}
