// The work that the jobs' statuses leave to simulate.
//
// The wait for a date is simulated as one more job, which begins at once, always takes the working
// time before that date, and is waited for by the job that it holds. So a date is critical just as
// a job is, and the passes need know nothing of dates. These *holds* are numbered after the file's
// jobs, since a job's number chooses its draws.
import ./calendar { Calendar }
import ./chains { done_at, minutes_of }
import ./draws { Estimate, are_within, drawn, exactly }
import ./model { Model }
import ./plan { Plan }
import ./status { NotBefore, Status, began_in_order, keeps_to_statuses, trial_keeps_to_statuses }

part proofs/progress

// A job's `not before` that still has some working minutes before it.
pub data Hold { job: Size, until: NotBefore, minutes: u32 }

// There's a hold for just the dates that have working time before them, in the file's order.
pub spec fn are_holds(holds: [Hold], statuses: [Status], calendar: Calendar) -> Bool {
  opaque
  (every hold in holds {
    hold.job < statuses.size
      and statuses[hold.job] is :not_before(until)
      and until == hold.until
      and hold.minutes == statuses[hold.job].wait(calendar)
      and hold.minutes > 0
  })
    and (every at in 1..holds.size { holds[at - 1].job < holds[at].job })
    and every job, status in statuses {
      status.wait(calendar) == 0 or any hold in holds { hold.job == job }
    }
}

// The holds in the file's order, or none if one is too long for a lane.
pub fn find_holds(statuses: [Status], calendar: Calendar) -> List<Hold>? {
  claim if result is some(holds) { are_holds(holds, statuses, calendar) }

  minutes = calendar.minutes_before_each(statuses.map(status => {
    if status is :not_before(until) {
      (until.date, until.clock else 0)
    } else {
      (calendar.first_day, 0)
    }
  }))

  var holds = List<Hold>()
  for job, status in statuses {
    if status is :not_before(until) and minutes[job] > 0 {
      holds.push(Hold { job, until, minutes: try u32.of(minutes[job]) })
    }
  }

  holds
}

// Takes the plan and the estimates of the file's jobs, as if none had a status.
pub fn work_left(
  take whole: Plan,
  planned: [Estimate],
  statuses: [Status],
  holds: [Hold],
  calendar: Calendar,
  deadline: Size,
) -> Model {
  proved require are_holds(holds, statuses, calendar), began_in_order(whole, statuses)
  claim result.deadline == deadline and result.hours == calendar.hours
  claim every job in 0..statuses.size {
    every earlier, status in statuses {
      result.plan.needs(job, earlier) == ((old whole).needs(job, earlier) and status is not :done)
    }
  }

  claim has_holds(result.plan, result.estimates, statuses.size, holds)
  claim keeps_to_statuses(result, statuses, calendar)

  plan = plan_left(whole, statuses, holds)
  estimates = estimates_left(planned, statuses, holds)
  prove every durations: [u32] {
    if are_within(durations, estimates) {
      trial_keeps_to_statuses(plan, durations, statuses, calendar)
    }
  } by {
    holds_keep_to_statuses(plan, estimates, statuses, holds, calendar, durations)
  }

  Model { plan, estimates, deadline, hours: calendar.hours }
}

// The time left for each of the file's jobs, and then for each hold.
fn estimates_left(planned: [Estimate], statuses: [Status], holds: [Hold]) -> List<Estimate> {
  require planned.size == statuses.size
  claim result.size == statuses.size + holds.size
  claim every job, status in statuses { result[job] == status.time_left(planned[job]) }
  claim every at, hold in holds { result[statuses.size + at] == exactly(hold.minutes) }

  List.filled_by(statuses.size, job => statuses[job].time_left(planned[job]))
    + holds.map(hold => exactly(hold.minutes))
}

// Takes the plan of the file's jobs, and adds the holds. Nothing waits for a job that's done any
// more. Otherwise many such jobs would tie for the critical path, and the shortcut would draw them.
fn plan_left(take whole: Plan, statuses: [Status], holds: [Hold]) -> Plan {
  require whole.job_count() == statuses.size, every hold in holds { hold.job < statuses.size }
  claim result.job_count() == statuses.size + holds.size
  claim every job in 0..statuses.size {
    every earlier, status in statuses {
      result.needs(job, earlier) == ((old whole).needs(job, earlier) and status is not :done)
    }
  }

  claim waits_for_holds(result, statuses.size, holds)

  if holds.is_empty() and not statuses.has(:done) { return whole }

  var waits_for = List.filled_by(statuses.size, job => unfinished_waits(whole, statuses, job))
  spec on_jobs = waits_for
  for at, hold in holds {
    invariant every job, jobs in waits_for {
      every earlier: Int {
        jobs.has(earlier)
          == if earlier < statuses.size {
            job < statuses.size and on_jobs[job].has(earlier)
          } else {
            earlier < statuses.size + at and holds[earlier - statuses.size].job == job
          }
      }
    }

    waits_for[hold.job].push(statuses.size + at)
    waits_for.push([])
  }

  // allow(slow-guard): the job numbers are checked once in a run.
  Plan.new(waits_for) catch _ {
    panic("a hold waits for nothing, so it can't close a circle")
  }
}

fn unfinished_waits(whole: Plan, statuses: [Status], job: Size) -> List<Int> {
  require whole.job_count() == statuses.size
  claim every earlier: Int {
    result.has(earlier) == (whole.needs(job, earlier) and statuses[earlier] is not :done)
  }

  whole.waits_for(job).map(earlier => Int(earlier)).filter(earlier => statuses[earlier] != :done)
}

// A hold waits for nothing, and just its own job waits for it.
spec fn waits_for_holds(plan: Plan, first_hold: Int, holds: [Hold]) -> Bool {
  every at, hold in holds {
    every job in 0..plan.order.size {
      plan.needs(job, first_hold + at) == (job == hold.job) and not plan.needs(first_hold + at, job)
    }
  }
}

// The holds are the plan's last jobs, and each always takes its minutes.
pub spec fn has_holds(plan: Plan, estimates: [Estimate], first_hold: Int, holds: [Hold]) -> Bool {
  opaque
  first_hold >= 0
    and plan.order.size == first_hold + holds.size
    and estimates.size == plan.order.size
    and waits_for_holds(plan, first_hold, holds)
    and every at, hold in holds { estimates[first_hold + at] == exactly(hold.minutes) }
}

// No status changes another job's drawn durations.
pub proof fn draws_ignore_other_statuses(
  planned: [Estimate],
  statuses: [Status],
  holds: [Hold],
  seed: u64,
  trial: Int,
  job: Size,
) {
  require job < planned.size, statuses.size == planned.size
  claim drawn(estimates_left(planned, statuses, holds), seed, trial)[job]
    == statuses[job].time_left(planned[job]).duration(draws.bits_for(seed, trial, job))
}
