// Lets a forward pass alone say which jobs are critical, for the network's proof. None of this is
// compiled.
//
// Mark any jobs. A *span* is the length of a chain, and whether a marked job is on it. Of two spans
// that tie, the marked one counts as later. Then the last span of all is marked just if some marked
// job is critical. So a network that has its plan's last span for any marks has its critical jobs.
import ./chains { done_at, finish_of, holds_up, is_critical, minutes_of }
import ./plan { Plan }

pub spec data Span { minutes: Int = 0, is_marked: Bool = false }

pub spec fn Span.plus(self, other: Span) -> Span {
  Span { minutes: @minutes + other.minutes, is_marked: @is_marked or other.is_marked }
}

pub spec fn Span.is_within(self, other: Span) -> Bool {
  @minutes < other.minutes or (@minutes == other.minutes and (other.is_marked or not @is_marked))
}

// A trial with some jobs marked. The jobs that are guessed are either all marked, or none are.
pub spec data Marking { durations: List<u32>, marks: List<Bool>, marks_guesses: Bool }

pub spec fn Marking.has(self, job: Int) -> Bool { 0 <= job < @marks.size and @marks[job] }

pub spec fn Marking.job(self, job: Int) -> Span {
  Span { minutes: minutes_of(@durations, job), is_marked: @has(job) }
}

// The last of the chains that end with this job.
pub spec fn Marking.up_to(self, plan: Plan, job: Int) -> Span {
  opaque
  Span {
    minutes: done_at(plan, @durations, job),
    is_marked: @has(job) or @holds_up_any(plan, job, plan.order.size),
  }
}

// Whether a marked chain holds up this job, by way of one of the first `count` jobs.
spec fn Marking.holds_up_any(self, plan: Plan, job: Int, count: Int) -> Bool {
  decreases (plan.turn(job), count)

  if count <= 0 { return false }
  earlier = count - 1
  @holds_up_any(plan, job, earlier)
    or (holds_up(plan, @durations, earlier, job)
      and (@has(earlier) or @holds_up_any(plan, earlier, plan.order.size)))
}

// The finish, and whether any marked job is critical.
pub spec fn Marking.finish(self, plan: Plan) -> Span {
  opaque
  Span {
    minutes: finish_of(plan, @durations),
    is_marked: any job in 0..plan.order.size { @has(job) and is_critical(plan, @durations, job) },
  }
}

// The span is the last of those up to these jobs.
pub spec fn Marking.is_last_of(self, plan: Plan, jobs: [u32], span: Span) -> Bool {
  opaque
  if jobs.size == 0 { return span == Span {} }
  (every job in jobs { @up_to(plan, job).is_within(span) })
    and any job in jobs { @up_to(plan, job) == span }
}

// The last of the chains that the job waits for.
pub spec fn Marking.before(self, plan: Plan, job: Int) -> Span {
  opaque
  Span {
    minutes: done_at(plan, @durations, job) - minutes_of(@durations, job),
    is_marked: @holds_up_any(plan, job, plan.order.size),
  }
}

pub proof fn Marking.follows_waits(self, plan: Plan, waits: [u32], job: Int) {
  require plan.lists_waits(waits, job)
  claim @is_last_of(plan, waits, @before(plan, job))
  claim @up_to(plan, job) == @before(plan, job).plus(@job(job))

  chains.starts_after_waits(plan, @durations, job)
  @marks_carry(plan, job, plan.order.size)
}

proof fn Marking.marks_carry(self, plan: Plan, job: Int, count: Int) {
  claim @holds_up_any(plan, job, count) == any earlier in 0..count {
    holds_up(plan, @durations, earlier, job) and @up_to(plan, earlier).is_marked
  }

  if count > 0 { @marks_carry(plan, job, count - 1) }
}

pub spec fn is_last_job(plan: Plan, job: Int) -> Bool {
  opaque
  plan.has_job(job) and every later in 0..plan.order.size { not plan.needs(later, job) }
}

// The finish is the last of the spans up to the jobs that nothing waits for.
pub proof fn Marking.ends_with(self, plan: Plan, last_jobs: [u32]) {
  require every job in last_jobs { plan.has_job(job) }
  require every job in 0..plan.order.size {
    if is_last_job(plan, job) { last_jobs.has(u32(job)) }
  }

  claim @is_last_of(plan, last_jobs, @finish(plan))

  chains.ends_with_last_job(plan, @durations)
  prove every job in last_jobs { @up_to(plan, job).is_within(@finish(plan)) } by {
    chains.fits_before_finish(plan, @durations, job)
    if is_critical(plan, @durations, job) { @mark_is_critical(plan, job) }
  }

  prove every job in 0..plan.order.size {
    if is_critical(plan, @durations, job) { @reaches_end(plan, last_jobs, @has(job)) }
  } by {
    @mark_reaches_end(plan, last_jobs, job)
  }
}

// A marked chain up to a critical job has a marked job that's critical.
proof fn Marking.mark_is_critical(self, plan: Plan, job: Int) {
  require plan.has_job(job), is_critical(plan, @durations, job)
  decreases plan.turn(job)
  claim if @up_to(plan, job).is_marked { @finish(plan).is_marked }

  @marks_carry(plan, job, plan.order.size)
  prove every earlier in 0..plan.order.size {
    if holds_up(plan, @durations, earlier, job) and @up_to(plan, earlier).is_marked {
      @finish(plan).is_marked
    }
  } by {
    chains.critical_by_holding_up(plan, @durations, earlier, job)
    @mark_is_critical(plan, earlier)
  }
}

// One of the last jobs is done at the finish, by a marked chain if `is_marked`.
spec fn Marking.reaches_end(self, plan: Plan, last_jobs: [u32], is_marked: Bool) -> Bool {
  any job in last_jobs {
    Span { minutes: finish_of(plan, @durations), is_marked }.is_within(@up_to(plan, job))
  }
}

proof fn Marking.mark_reaches_end(self, plan: Plan, last_jobs: [u32], job: Int) {
  require every other in 0..plan.order.size {
    if is_last_job(plan, other) { last_jobs.has(u32(other)) }
  }

  require plan.has_job(job), is_critical(plan, @durations, job)
  decreases plan.order.size - plan.turn(job)
  claim @reaches_end(plan, last_jobs, @up_to(plan, job).is_marked)

  chains.leaves_time_for_followers(plan, @durations, job)
  prove every later in 0..plan.order.size {
    if plan.needs(later, job)
        and minutes_of(@durations, later) + chains.time_after(plan, @durations, later)
          >= chains.time_after(plan, @durations, job) {
      @reaches_end(plan, last_jobs, @up_to(plan, job).is_marked)
    }
  } by {
    chains.starts_after_waits(plan, @durations, later)
    chains.fits_before_finish(plan, @durations, later)
    @mark_reaches_end(plan, last_jobs, later)
    @marks_carry(plan, later, plan.order.size)
  }
}
