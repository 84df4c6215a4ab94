// What a schedule means, in terms of its longest chains of jobs. None of this is compiled. The
// plain version, the full passes and the shortcut are each proved to give what it says.
import ./plan { Plan }

part proofs/chains

pub spec fn minutes_of(durations: [u32], job: Int) -> Int {
  if 0 <= job < durations.size { durations[job] } else { 0 }
}

// When a job is done, if it starts as soon as all that it waits for is.
pub spec fn done_at(plan: Plan, durations: [u32], job: Int) -> Int {
  opaque

  claim result >= minutes_of(durations, job)

  ready_at(plan, durations, job, plan.order.size) + minutes_of(durations, job)
}

// When the job's waits are done, counting only the first `count` jobs.
spec fn ready_at(plan: Plan, durations: [u32], job: Int, count: Int) -> Int {
  decreases (plan.turn(job), count)
  claim result >= 0

  if count <= 0 { return 0 }
  (earlier, rest) = (count - 1, ready_at(plan, durations, job, count - 1))
  if not plan.needs(job, earlier) { return rest }
  max(rest, ready_at(plan, durations, earlier, plan.order.size) + minutes_of(durations, earlier))
}

// When the last job is done.
pub spec fn finish_of(plan: Plan, durations: [u32]) -> Int {
  opaque

  claim result >= 0

  last_done(plan, durations, plan.order.size)
}

// The same, counting only the first `count` jobs.
spec fn last_done(plan: Plan, durations: [u32], count: Int) -> Int {
  claim result >= 0
  claim every job in 0..count { done_at(plan, durations, job) <= result }
  claim result == 0 or any job in 0..count { done_at(plan, durations, job) == result }

  if count <= 0 { return 0 }
  max(last_done(plan, durations, count - 1), done_at(plan, durations, count - 1))
}

// The longest chain of jobs that can't start until this one is done.
pub spec fn time_after(plan: Plan, durations: [u32], job: Int) -> Int {
  opaque

  claim result >= 0

  longest_after(plan, durations, job, plan.order.size)
}

// The same, counting only chains that begin with one of the first `count` jobs.
spec fn longest_after(plan: Plan, durations: [u32], job: Int, count: Int) -> Int {
  decreases (plan.order.size - plan.turn(job), count)
  claim result >= 0

  if count <= 0 { return 0 }
  (later, rest) = (count - 1, longest_after(plan, durations, job, count - 1))
  if not plan.needs(later, job) { return rest }
  max(rest, minutes_of(durations, later) + longest_after(plan, durations, later, plan.order.size))
}

// A job is critical if it's on a chain that's as long as the whole schedule.
pub spec fn is_critical(plan: Plan, durations: [u32], job: Int) -> Bool {
  done_at(plan, durations, job) + time_after(plan, durations, job) == finish_of(plan, durations)
}

// A job starts at the moment that all it waits for is done: no sooner, and no later.
pub proof fn starts_after_waits(plan: Plan, durations: [u32], job: Int) {
  spec start = done_at(plan, durations, job) - minutes_of(durations, job)
  claim every earlier in 0..plan.order.size {
    if plan.needs(job, earlier) { done_at(plan, durations, earlier) <= start }
  }

  claim start == 0 or any earlier in 0..plan.order.size {
    plan.needs(job, earlier) and done_at(plan, durations, earlier) == start
  }

  ready_after_waits(plan, durations, job, plan.order.size)
}

// The show is ready just when its last job is done.
pub proof fn ends_with_last_job(plan: Plan, durations: [u32]) {
  spec finish = finish_of(plan, durations)
  claim every job in 0..plan.order.size { done_at(plan, durations, job) <= finish }
  claim finish == 0 or any job in 0..plan.order.size { done_at(plan, durations, job) == finish }
}

// The time after a job is the most that any of its followers needs.
pub proof fn leaves_time_for_followers(plan: Plan, durations: [u32], job: Int) {
  spec after = time_after(plan, durations, job)
  claim every later in 0..plan.order.size {
    if plan.needs(later, job) {
      minutes_of(durations, later) + time_after(plan, durations, later) <= after
    }
  }

  claim after == 0 or any later in 0..plan.order.size {
    plan.needs(later, job)
      and minutes_of(durations, later) + time_after(plan, durations, later) == after
  }

  longest_after_followers(plan, durations, job, plan.order.size)
}

// No chain is longer than the schedule.
pub proof fn fits_before_finish(plan: Plan, durations: [u32], job: Int) {
  require plan.has_job(job)
  decreases plan.order.size - plan.turn(job)
  claim done_at(plan, durations, job) + time_after(plan, durations, job)
    <= finish_of(plan, durations)

  leaves_time_for_followers(plan, durations, job)
  prove every later in 0..plan.order.size {
    if plan.needs(later, job) {
      done_at(plan, durations, job)
          + minutes_of(durations, later)
          + time_after(plan, durations, later)
        <= finish_of(plan, durations)
    }
  } by {
    starts_after_waits(plan, durations, later)
    fits_before_finish(plan, durations, later)
  }
}

// The job waits for the earlier one, and starts the moment that it's done.
pub spec fn holds_up(plan: Plan, durations: [u32], earlier: Int, job: Int) -> Bool {
  plan.needs(job, earlier)
    and done_at(plan, durations, earlier) + minutes_of(durations, job)
      == done_at(plan, durations, job)
}

pub proof fn critical_by_holding_up(plan: Plan, durations: [u32], earlier: Int, job: Int) {
  require holds_up(plan, durations, earlier, job), is_critical(plan, durations, job)
  claim is_critical(plan, durations, earlier)

  leaves_time_for_followers(plan, durations, earlier)
  fits_before_finish(plan, durations, earlier)
}

// "Critical" means what a manager takes it to: one more minute on the job delays the show.
pub proof fn critical_jobs_delay_the_show(plan: Plan, durations: [u32], delayed: [u32], job: Int) {
  require plan.has_job(job)
  require every other in 0..plan.order.size {
    minutes_of(delayed, other) == minutes_of(durations, other) + Int(other == job)
  }

  claim is_critical(plan, durations, job) == (finish_of(plan, delayed) > finish_of(plan, durations))

  starts_no_later(plan, durations, delayed, job)
  starts_no_later(plan, delayed, durations, job)
  needs_no_longer(plan, durations, delayed, job)
  needs_no_longer(plan, delayed, durations, job)
  fits_before_finish(plan, durations, job)
  if not is_critical(plan, delayed, job) { slack_is_harmless(plan, durations, delayed) }
}

// No job is longer in the first schedule than in the second.
pub spec fn is_no_longer(plan: Plan, shorter: [u32], longer: [u32]) -> Bool {
  every job in 0..plan.order.size { minutes_of(shorter, job) <= minutes_of(longer, job) }
}

// Shortening jobs never delays the show.
pub proof fn finishes_no_later(plan: Plan, shorter: [u32], longer: [u32]) {
  require is_no_longer(plan, shorter, longer)
  claim finish_of(plan, shorter) <= finish_of(plan, longer)

  prove every job in 0..plan.order.size {
    done_at(plan, shorter, job) <= finish_of(plan, longer)
  } by {
    starts_no_later(plan, shorter, longer, job)
  }
}

// The shortcut's premise: shortening jobs that aren't critical changes neither the finish nor which
// jobs are critical.
pub proof fn slack_is_harmless(plan: Plan, shorter: [u32], longer: [u32]) {
  require shortens_only_slack(plan, shorter, longer)
  claim finish_of(plan, shorter) == finish_of(plan, longer)
  claim every job in 0..plan.order.size {
    is_critical(plan, shorter, job) == is_critical(plan, longer, job)
  } by {
    starts_no_later(plan, shorter, longer, job)
    needs_no_longer(plan, shorter, longer, job)
    fits_before_finish(plan, longer, job)
    if is_critical(plan, longer, job) {
      critical_start_stays(plan, shorter, longer, job)
      critical_rest_stays(plan, shorter, longer, job)
    }
  }

  finish_stays(plan, shorter, longer)
}

pub spec fn shortens_only_slack(plan: Plan, shorter: [u32], longer: [u32]) -> Bool {
  is_no_longer(plan, shorter, longer) and every job in 0..plan.order.size {
    minutes_of(shorter, job) == minutes_of(longer, job) or not is_critical(plan, longer, job)
  }
}
