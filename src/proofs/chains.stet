// The inductions behind the lemmas in chains.stet.
part of chains

proof fn ready_after_waits(plan: Plan, durations: [u32], job: Int, count: Int) {
  spec start = ready_at(plan, durations, job, count)
  claim every earlier in 0..count {
    if plan.needs(job, earlier) { done_at(plan, durations, earlier) <= start }
  }

  claim start == 0 or any earlier in 0..count {
    plan.needs(job, earlier) and done_at(plan, durations, earlier) == start
  }

  if count > 0 {
    ready_after_waits(plan, durations, job, count - 1)
    unfold done_at(plan, durations, count - 1)
  }
}

proof fn longest_after_followers(plan: Plan, durations: [u32], job: Int, count: Int) {
  spec after = longest_after(plan, durations, job, count)
  claim every later in 0..count {
    if plan.needs(later, job) {
      minutes_of(durations, later) + time_after(plan, durations, later) <= after
    }
  }

  claim after == 0 or any later in 0..count {
    plan.needs(later, job)
      and minutes_of(durations, later) + time_after(plan, durations, later) == after
  }

  if count > 0 {
    longest_after_followers(plan, durations, job, count - 1)
    unfold time_after(plan, durations, count - 1)
  }
}
