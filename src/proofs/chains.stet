// The inductions behind the lemmas in chains.stet.
part of chains

proof fn ready_after_waits(plan: Plan, durations: [u32], job: Int, count: Int) {
  spec start = ready_at(plan, durations, job, count)
  claim every earlier in 0..count {
    if plan.needs(job, earlier) { done_at(plan, durations, earlier) <= start }
  }

  claim start == 0 or any earlier in 0..count {
    plan.needs(job, earlier) and done_at(plan, durations, earlier) == start
  }

  if count > 0 { ready_after_waits(plan, durations, job, count - 1) }
}

proof fn longest_after_followers(plan: Plan, durations: [u32], job: Int, count: Int) {
  spec after = longest_after(plan, durations, job, count)
  claim every later in 0..count {
    if plan.needs(later, job) {
      minutes_of(durations, later) + time_after(plan, durations, later) <= after
    }
  }

  claim after == 0 or any later in 0..count {
    plan.needs(later, job)
      and minutes_of(durations, later) + time_after(plan, durations, later) == after
  }

  if count > 0 { longest_after_followers(plan, durations, job, count - 1) }
}

// When a job starts depends only on the jobs before it.
proof fn starts_no_later(plan: Plan, shorter: [u32], longer: [u32], job: Int) {
  require every other in 0..plan.order.size {
    if plan.turn(other) < plan.turn(job) { minutes_of(shorter, other) <= minutes_of(longer, other) }
  }

  decreases plan.turn(job)
  claim done_at(plan, shorter, job) - minutes_of(shorter, job)
    <= done_at(plan, longer, job) - minutes_of(longer, job)

  starts_after_waits(plan, shorter, job)
  starts_after_waits(plan, longer, job)
  prove every earlier in 0..plan.order.size {
    if plan.needs(job, earlier) {
      done_at(plan, shorter, earlier) <= done_at(plan, longer, earlier)
    }
  } by {
    starts_no_later(plan, shorter, longer, earlier)
  }
}

// The time after a job depends only on the jobs after it.
proof fn needs_no_longer(plan: Plan, shorter: [u32], longer: [u32], job: Int) {
  require every other in 0..plan.order.size {
    if plan.turn(other) > plan.turn(job) { minutes_of(shorter, other) <= minutes_of(longer, other) }
  }

  decreases plan.order.size - plan.turn(job)
  claim time_after(plan, shorter, job) <= time_after(plan, longer, job)

  leaves_time_for_followers(plan, shorter, job)
  leaves_time_for_followers(plan, longer, job)
  prove every later in 0..plan.order.size {
    if plan.needs(later, job) {
      time_after(plan, shorter, later) <= time_after(plan, longer, later)
    }
  } by {
    needs_no_longer(plan, shorter, longer, later)
  }
}

// The job that a critical job waits for longest is critical too, and so keeps its duration.
proof fn critical_start_stays(plan: Plan, shorter: [u32], longer: [u32], job: Int) {
  require shortens_only_slack(plan, shorter, longer)
  require plan.has_job(job), is_critical(plan, longer, job)
  decreases plan.turn(job)
  claim done_at(plan, shorter, job) >= done_at(plan, longer, job)

  starts_after_waits(plan, shorter, job)
  starts_after_waits(plan, longer, job)
  prove every earlier in 0..plan.order.size {
    if holds_up(plan, longer, earlier, job) {
      done_at(plan, shorter, earlier) >= done_at(plan, longer, earlier)
    }
  } by {
    critical_by_holding_up(plan, longer, earlier, job)
    critical_start_stays(plan, shorter, longer, earlier)
  }
}

// So is the follower that needs the most time.
proof fn critical_rest_stays(plan: Plan, shorter: [u32], longer: [u32], job: Int) {
  require shortens_only_slack(plan, shorter, longer)
  require plan.has_job(job), is_critical(plan, longer, job)
  decreases plan.order.size - plan.turn(job)
  claim time_after(plan, shorter, job) >= time_after(plan, longer, job)

  leaves_time_for_followers(plan, shorter, job)
  leaves_time_for_followers(plan, longer, job)
  prove every later in 0..plan.order.size {
    if plan.needs(later, job)
        and minutes_of(longer, later) + time_after(plan, longer, later)
          == time_after(plan, longer, job) {
      time_after(plan, shorter, job) >= time_after(plan, longer, job)
    }
  } by {
    starts_after_waits(plan, longer, later)
    fits_before_finish(plan, longer, later)
    critical_rest_stays(plan, shorter, longer, later)
  }
}

proof fn finish_stays(plan: Plan, shorter: [u32], longer: [u32]) {
  require shortens_only_slack(plan, shorter, longer)
  claim finish_of(plan, shorter) == finish_of(plan, longer)

  finishes_no_later(plan, shorter, longer)
  prove every job in 0..plan.order.size {
    if done_at(plan, longer, job) == finish_of(plan, longer) {
      finish_of(plan, shorter) >= finish_of(plan, longer)
    }
  } by {
    fits_before_finish(plan, longer, job)
    critical_start_stays(plan, shorter, longer, job)
  }
}
