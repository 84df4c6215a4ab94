// Why the holds, and the estimates of the time that's left, do what the statuses promise.
part of progress

proof fn holds_keep_to_statuses(
  plan: Plan,
  estimates: [Estimate],
  statuses: [Status],
  holds: [Hold],
  calendar: Calendar,
  durations: [u32],
) {
  require are_holds(holds, statuses, calendar), has_holds(plan, estimates, statuses.size, holds)
  require have_progress(plan, estimates, statuses), are_within(durations, estimates)
  claim trial_keeps_to_statuses(plan, durations, statuses, calendar)

  prove every at, hold in holds {
    done_at(plan, durations, statuses.size + at) == hold.minutes
  } by {
    chains.starts_after_waits(plan, durations, statuses.size + at)
  }

  prove every job, status in statuses {
    done_at(plan, durations, job) - minutes_of(durations, job) >= status.wait(calendar)
  } by {
    chains.starts_after_waits(plan, durations, job)
  }

  prove every job, status in statuses {
    start = done_at(plan, durations, job) - minutes_of(durations, job)
    start == status.wait(calendar) or any earlier in 0..statuses.size {
      plan.needs(job, earlier) and done_at(plan, durations, earlier) == start
    }
  } by {
    chains.starts_after_waits(plan, durations, job)
  }
}

// A job that has begun waits for no other, and takes just the time that it has left.
spec fn have_progress(plan: Plan, estimates: [Estimate], statuses: [Status]) -> Bool {
  opaque
  estimates.size >= statuses.size and every job, status in statuses {
    if status.has_begun() {
      estimates[job] == status.time_left(estimates[job])
        and every earlier in 0..statuses.size { not plan.needs(job, earlier) }
    }
  }
}
