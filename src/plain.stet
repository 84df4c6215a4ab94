// The critical path method for one schedule at a time, written to be obviously right. It says what
// the vector passes have to compute, so it shares none of their code.
import ./plan { Plan }

// Times are in working minutes from the start of the production.
pub data Schedule {
  earliest_finish: List<Int>,
  // The latest that each job could finish without delaying `finish`.
  latest_finish: List<Int>,
  // When the last job is done.
  finish: Int,
}

pub fn schedule(plan: Plan, durations: [u32]) -> Schedule {
  require durations.size == plan.job_count()

  var earliest_finish = List.filled(durations.size, 0), finish = 0
  for job in plan.order {
    var start = 0
    for earlier in plan.waits_for(job) { start = max(start, earliest_finish[earlier]) }
    earliest_finish[job] = start + durations[job]
    finish = max(finish, earliest_finish[job])
  }

  var latest_finish = List.filled(durations.size, finish)
  for job in reverse plan.order {
    latest_start = latest_finish[job] - durations[job]
    for earlier in plan.waits_for(job) {
      latest_finish[earlier] = min(latest_finish[earlier], latest_start)
    }
  }

  Schedule { earliest_finish, latest_finish, finish }
}

// A job is critical if any delay to it would delay the finish.
pub fn Schedule.is_critical(self, job: Size) -> Bool {
  @earliest_finish[job] == @latest_finish[job]
}
