// How a job stands: what its status means, how that's read, and when it can't be right.
import time { Date }
import ./calendar { Calendar, ClockTime, Hours }
import ./chains { done_at, minutes_of }
import ./draws { Estimate, are_within, exactly }
import ./durations { read_estimate }
import ./model { Model }
import ./outline { JobLine, Refusal, mistake }
import ./plan { Plan }
import ./values

// A date as the file gives it, with or without a time.
pub data NotBefore { date: Date, clock: ClockTime? }

pub type Status =
  | not_begun
  | done
  | left(Estimate)  // It's under way, with this much time remaining.
  | not_before(NotBefore)

pub fn Status.has_begun(self) -> Bool { self is :done | :left(_) }

pub fn Status.time_left(self, planned: Estimate) -> Estimate {
  match self {
    :not_begun | :not_before(_) => planned
    :done => exactly(0)
    :left(remaining) => remaining
  }
}

// The working minutes before the job's date, if it has one.
pub spec fn Status.wait(self, calendar: Calendar) -> Int {
  if self is :not_before(until) { calendar.time_until(until.date, until.clock else 0) } else { 0 }
}

// What the statuses promise of every trial that the model allows.
pub spec fn keeps_to_statuses(model: Model, statuses: [Status], calendar: Calendar) -> Bool {
  opaque
  every durations: [u32] {
    if are_within(durations, model.estimates) {
      trial_keeps_to_statuses(model.plan, durations, statuses, calendar)
    }
  }
}

// What they promise of the one trial with these durations.
pub spec fn trial_keeps_to_statuses(
  plan: Plan,
  durations: [u32],
  statuses: [Status],
  calendar: Calendar,
) -> Bool {
  opaque
  every job, status in statuses {
    start = done_at(plan, durations, job) - minutes_of(durations, job)

    // No job starts before its date, and only its waits can make it start later.
    start >= status.wait(calendar)
      and (start == status.wait(calendar) or any earlier in 0..statuses.size {
        plan.needs(job, earlier) and done_at(plan, durations, earlier) == start
      })
      and match status {
        :not_begun | :not_before(_) => true
        :done => done_at(plan, durations, job) == 0
        :left(left) => start == 0 and left.shortest <= minutes_of(durations, job) <= left.longest
      }
  }
}

pub spec fn says_done(job: JobLine) -> Bool { job.status.equals_no_case_ascii("done") }

pub fn read_status(job: JobLine, hours: Hours) -> Status {
  claim if succeeds { (result is :done) == says_done(job) }

  if job.status.is_empty() { return :not_begun }
  if job.status.equals_no_case_ascii("done") { return :done }

  if values.after_word(job.status, "left") is some(rest)
      and rest.split(',').map(text => text.trim()) is [shortest, likeliest, longest] {
    return :left(read_estimate(job.line, [shortest, likeliest, longest], hours))
  }

  if read_not_before(job.status) is some(until) { return :not_before(until) }

  fail mistake(job.line, "can't use \"{job.status}\" as a status. {status_examples}")
}

const status_examples =
  `Write one such as "done", "left 1d, 2d 4h, 4d" or "not before 2027-03-01 14:00"`

fn read_not_before(status: Str) -> NotBefore? {
  text = try values.after_word(try values.after_word(status, "not"), "before")
  if Date.parse(text) is some(date) { return NotBefore { date, clock: none } }

  (date, clock) = try values.date_and_time(text)
  NotBefore { date, clock }
}

// A job that starts on its date and takes no time would seem to finish on the working day before.
pub fn check_dates(jobs: [JobLine], statuses: [Status], planned: [Estimate]) {
  for job, status in statuses {
    if status is :not_before(_) and planned[job].shortest == 0 {
      fail mistake(jobs[job].line, "a job with \"not before\" needs a shortest duration above 0")
    }
  }
}

// All that a job waits for is done before it begins.
pub spec fn began_in_order(plan: Plan, statuses: [Status]) -> Bool {
  opaque
  every job, status in statuses {
    every earlier, other in statuses {
      if status.has_begun() and plan.needs(job, earlier) { other is :done }
    }
  }
}

// Refuses progress that has no date or can't have been made, and a file with nothing left to do.
pub fn check_progress(jobs: [JobLine], statuses: [Status], plan: Plan, today: Date?) {
  claim if succeeds { began_in_order(plan, statuses) }

  for job, status in statuses {
    if not status.has_begun() { continue }
    line = jobs[job].line
    begun = "\"{jobs[job].name}\" is {if status is :done { "done" } else { "under way" }}"
    if today is none {
      fail mistake(line, "{begun}, so \"today\" is needed, {outline.as_in(:today)}")
    }

    for earlier in plan.waits_for(job) {
      if statuses[earlier] is :done { continue }
      fail mistake(line, "{begun}, but waits for {jobs[earlier].name_and_line()}, which isn't done")
    }
  }

  if statuses.all(status => status is :done) {
    fail Refusal { problems: ["all the jobs are done, so there are no odds to give"] }
  }
}
