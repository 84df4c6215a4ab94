// The critical path method for one schedule at a time, written to be obviously right. It says what
// the vector passes have to compute, so it shares none of their code.
import ./plan { Plan }

// Times are in working minutes from the start of the production.
pub data Schedule {
  earliest_finish: List<Int>,
  // The latest that each job could finish without delaying `finish`.
  latest_finish: List<Int>,
  // When the last job is done.
  finish: Int,
}

// The job starts at the moment that all it waits for is done: no sooner, and no later.
spec fn starts_when_ready(plan: Plan, durations: [u32], finishes: [Int], job: Int) -> Bool {
  start = finishes[job] - durations[job]
  start >= 0
    and (every earlier in plan.waits_for(job) { finishes[earlier] <= start })
    and (start == 0 or any earlier in plan.waits_for(job) { finishes[earlier] == start })
}

pub fn schedule(plan: Plan, durations: [u32]) -> Schedule {
  require durations.size == plan.job_count()

  claim result.earliest_finish.size == durations.size
  claim every job in 0..durations.size {
    starts_when_ready(plan, durations, result.earliest_finish, job)
  }

  // The show is ready just when its last job is done.
  claim every job_finish in result.earliest_finish { job_finish <= result.finish }
  claim result.finish == 0 or result.earliest_finish.has(result.finish)

  var earliest_finish = List.filled(durations.size, 0), finish = 0
  for at, job in plan.order {
    invariant every done in plan.order[..at] {
      starts_when_ready(plan, durations, earliest_finish, done)
    }

    invariant finish == 0 or any done in plan.order[..at] { earliest_finish[done] == finish }

    var start = 0
    for count, earlier in plan.waits_for(job) {
      invariant every seen in plan.waits_for(job)[..count] { earliest_finish[seen] <= start }
      invariant start == 0
        or any seen in plan.waits_for(job)[..count] { earliest_finish[seen] == start }

      start = max(start, earliest_finish[earlier])
    }

    // If the order repeated a job, working it out again would change nothing.
    prove if plan.order[..at].has(job) { earliest_finish[job] == start + durations[job] }
    earliest_finish[job] = start + durations[job]
    finish = max(finish, earliest_finish[job])
  }

  var latest_finish = List.filled(durations.size, finish)
  for job in reverse plan.order {
    latest_start = latest_finish[job] - durations[job]
    for earlier in plan.waits_for(job) {
      latest_finish[earlier] = min(latest_finish[earlier], latest_start)
    }
  }

  Schedule { earliest_finish, latest_finish, finish }
}

// A job is critical if any delay to it would delay the finish.
pub fn Schedule.is_critical(self, job: Size) -> Bool {
  @earliest_finish[job] == @latest_finish[job]
}
