// How each job stands, and the work that this leaves to simulate.
//
// The wait for a date is simulated as one more job, which begins at once, always takes the working
// time before that date, and is waited for by the job that it holds. So a date is critical just as
// a job is, and the passes need know nothing of dates. These *holds* are numbered after the file's
// jobs, since a job's number chooses its draws.
import time { Date }
import ./calendar { Calendar, ClockTime }
import ./draws { Estimate }
import ./plan { Plan }

// A date as the file gives it, with or without a time.
pub data NotBefore { date: Date, clock: ClockTime? }

pub type Status =
  | not_begun
  | done
  | left(Estimate)  // It's under way, with this much time remaining.
  | not_before(NotBefore)

pub fn Status.has_begun(self) -> Bool { self is :done | :left(_) }

fn Status.time_left(self, planned: Estimate) -> Estimate {
  match self {
    :not_begun | :not_before(_) => planned
    :done => exactly(0)
    :left(remaining) => remaining
  }
}

// A job's `not before` that still has some working minutes before it.
pub data Hold { job: Size, until: NotBefore, minutes: u32 }

// The holds in the file's order, or none if one is too long for a lane.
pub fn find_holds(statuses: [Status], calendar: Calendar) -> List<Hold>? {
  minutes = calendar.minutes_before_each(statuses.map(status => {
    if status is :not_before(until) {
      (until.date, until.clock else 0)
    } else {
      (calendar.first_day, 0)
    }
  }))

  var holds = List<Hold>()
  for job, status in statuses {
    if status is :not_before(until) and minutes[job] > 0 {
      holds.push(Hold { job, until, minutes: try u32.of(minutes[job]) })
    }
  }

  holds
}

// The time left for each of the file's jobs, and then for each hold.
pub fn estimates_left(planned: [Estimate], statuses: [Status], holds: [Hold]) -> List<Estimate> {
  List.filled_by(statuses.size, job => statuses[job].time_left(planned[job]))
    + holds.map(hold => exactly(hold.minutes))
}

// Takes the plan of the file's jobs, and adds the holds. Nothing waits for a job that's done any
// more. Otherwise many such jobs would tie for the critical path, and the shortcut would draw them.
pub fn plan_left(take whole: Plan, statuses: [Status], holds: [Hold]) -> Plan {
  if holds.is_empty() and not statuses.has(:done) { return whole }

  var waits_for = List.filled_by(whole.job_count(), job => {
    whole.waits_for(job).map(earlier => Int(earlier)).filter(earlier => statuses[earlier] != :done)
  })

  for hold in holds {
    waits_for[hold.job].push(waits_for.size)
    waits_for.push([])
  }

  // allow(slow-guard): the job numbers are checked once in a run.
  Plan.new(waits_for) catch _ {
    panic("a hold waits for nothing, so it can't close a circle")
  }
}

fn exactly(minutes: u32) -> Estimate {
  Estimate { shortest: minutes, likeliest: minutes, longest: minutes }
}
