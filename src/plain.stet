// The critical path method for one schedule at a time, written to be obviously right. It says what
// the vector passes have to compute, so it shares none of their code.
import ./chains { done_at, finish_of, time_after }
import ./plan { Plan }

part proofs/plain

// Times are in working minutes from the start of the production.
pub data Schedule {
  earliest_finish: List<Int>,
  // The latest that each job could finish without delaying `finish`.
  latest_finish: List<Int>,
  // When the last job is done.
  finish: Int,
}

// The job starts at the moment that all it waits for is done: no sooner, and no later.
spec fn starts_when_ready(plan: Plan, durations: [u32], finishes: [Int], job: Int) -> Bool {
  start = finishes[job] - durations[job]
  start >= 0
    and (every earlier in 0..finishes.size {
      if plan.needs(job, earlier) { finishes[earlier] <= start }
    })
    and (start == 0 or any earlier in 0..finishes.size {
      plan.needs(job, earlier) and finishes[earlier] == start
    })
}

pub fn schedule(plan: Plan, durations: [u32]) -> Schedule {
  require durations.size == plan.job_count()

  claim result.earliest_finish.size == durations.size
  claim result.latest_finish.size == durations.size
  claim every job in 0..durations.size {
    starts_when_ready(plan, durations, result.earliest_finish, job)
  } by {
    chains.starts_after_waits(plan, durations, job)
  }

  // The show is ready just when its last job is done.
  claim every job_finish in result.earliest_finish { job_finish <= result.finish }
  claim result.finish == 0 or result.earliest_finish.has(result.finish)

  claim result.finish == finish_of(plan, durations)
  claim every job in 0..durations.size {
    result.is_critical(job) == chains.is_critical(plan, durations, job)
  }

  earliest_finish = earliest_finishes(plan, durations)
  finish = earliest_finish.max() else 0
  Schedule { earliest_finish, latest_finish: latest_finishes(plan, durations, finish), finish }
}

fn earliest_finishes(plan: Plan, durations: [u32]) -> List<Int> {
  require durations.size == plan.job_count()
  claim result.size == durations.size
  claim every job in 0..durations.size { result[job] == done_at(plan, durations, job) }

  var earliest_finish = List.filled(durations.size, 0)
  for at, job in plan.order {
    invariant every done in 0..durations.size {
      if plan.turn(done) < at { earliest_finish[done] == done_at(plan, durations, done) }
    }

    waits = plan.waits_for(job)
    var start = 0
    for count, earlier in waits {
      invariant every seen in 0..count { earliest_finish[waits[seen]] <= start }
      invariant start == 0 or any seen in 0..count { earliest_finish[waits[seen]] == start }

      start = max(start, earliest_finish[earlier])
    }

    prove start + durations[job] == done_at(plan, durations, job) by {
      chains.starts_after_waits(plan, durations, job)
    }

    earliest_finish[job] = start + durations[job]
  }

  earliest_finish
}

fn latest_finishes(plan: Plan, durations: [u32], finish: Int) -> List<Int> {
  require durations.size == plan.job_count()
  claim result.size == durations.size
  claim every job in 0..durations.size {
    result[job] == finish - time_after(plan, durations, job)
  } by {
    settled(plan, durations, finish, result[job], job, 0)
  }

  var latest_finish = List.filled(durations.size, finish)
  for left, job in reverse plan.order {
    invariant every other in 0..durations.size {
      allows_for(plan, durations, finish, latest_finish[other], other, left)
    }

    proof settled(plan, durations, finish, latest_finish[job], job, left + 1)
    spec before = latest_finish
    latest_start = latest_finish[job] - durations[job]
    waits = plan.waits_for(job)
    for count, earlier in waits {
      invariant every other in 0..durations.size {
        latest_finish[other] == before[other]
          or (plan.needs(job, other)
            and latest_finish[other] == latest_start
            and latest_start < before[other])
      }

      invariant every seen in 0..count { latest_finish[waits[seen]] <= latest_start }

      latest_finish[earlier] = min(latest_finish[earlier], latest_start)
    }

    prove every other in 0..durations.size {
      allows_for(plan, durations, finish, latest_finish[other], other, left)
    } by {
      chains.leaves_time_for_followers(plan, durations, other)
    }
  }

  latest_finish
}

// A job is critical if any delay to it would delay the finish.
pub fn Schedule.is_critical(self, job: Size) -> Bool {
  @earliest_finish[job] == @latest_finish[job]
}
