// For --check: counts the plain version's schedules one at a time, to compare with the tally that
// the report prints. It shares none of the code that makes or adds up a tally.
import ./model { Model }
import ./plain { Schedule }
import ./tally { Criticality, Tally }

pub type Recount {
  on_time: Outcome = Outcome {},
  late: Outcome = Outcome {},
  finishes: Map<Int, Int> = Map(),
  // The total is right if one trial is lost and another is repeated, but this isn't.
  sum_of_numbers: i128 = 0,
}

// How many trials ended one way, and in how many of those each job was critical. The list is empty
// until it's needed, so a run without --check pays nothing for it.
data Outcome { trials: Size = 0, critical: List<Size> = [] }

pub fn Recount.new() -> Recount { Recount {} }

pub fn Recount.add(edit self, model: Model, trial: Size, schedule: Schedule) {
  edit outcome = if schedule.finish <= model.deadline { @on_time } else { @late }
  outcome.trials += 1
  outcome.critical.grow_to(model.estimates.size, 0)
  for job in 0..model.estimates.size { outcome.critical[job] += Int(schedule.is_critical(job)) }

  @finishes.increment(max(schedule.finish.ceil_div(model.hours.minutes()) - 1, 0))
  @sum_of_numbers += trial
}

pub fn Recount.merge(edit self, other: Recount) {
  @on_time.merge(other.on_time)
  @late.merge(other.late)
  for day, count in other.finishes { @finishes.get_or_insert(day, 0) += count }
  @sum_of_numbers += other.sum_of_numbers
}

fn Outcome.merge(edit self, other: Outcome) {
  @trials += other.trials
  @critical.grow_to(other.critical.size, 0)
  for job, count in other.critical { @critical[job] += count }
}

// Whether this has seen the trials `0..trials`, and has the same counts as the tally.
pub fn Recount.confirms(self, tally: Tally, trials: Size) -> Bool {
  jobs = List.filled_by(tally.jobs.size, job => Criticality {
    when_late: @late.critical.get(job) else 0,
    when_on_time: @on_time.critical.get(job) else 0,
  })

  @on_time.trials + @late.trials == trials
    and @sum_of_numbers == i128(trials) * (trials - 1) / 2
    and tally == Tally { on_time: @on_time.trials, late: @late.trials, finishes: @finishes, jobs }
}
