// For --check: works out each trial again in the plain way, and panics if the vectors gave it
// another finish or other critical jobs. It also counts those trials one at a time, to compare with
// the tally that the report prints, and shares none of the code that makes or adds up a tally.
import ./draws { trials_from }
import ./model { Model }
import ./passes { Lane, Passes, Row, has_lane, lanes }
import ./plain { Schedule }
import ./run { Run }
import ./shortcut { Batch, Shortcut, TrialSet, has_trial, width }
import ./tally { Criticality, Tally }

pub type Recount {
  on_time: Outcome = Outcome {},
  late: Outcome = Outcome {},
  finishes: Map<Int, Int> = Map(),
  // The total is right if one trial is lost and another is repeated, but this isn't.
  sum_of_numbers: i128 = 0,
}

// How many trials ended one way, and in how many of those each job was critical. The list is empty
// until it's needed, so a run without --check pays nothing for it.
data Outcome { trials: Size = 0, critical: List<Size> = [] }

pub fn Recount.new() -> Recount { Recount {} }

// Checks and counts the trials of a batch that the shortcut is sure of. It left some jobs undrawn,
// so they're all drawn here.
pub fn Recount.check_shortcut(
  edit self,
  run: Run,
  shortcut: Shortcut,
  batch: Batch,
  first_trial: Size,
  sure: TrialSet,
) {
  var durations = List.filled(run.model.estimates.size, [u32(0); lanes])
  for first_lane in 0..width by lanes {
    run.sampler.draw(trials_from(first_trial + first_lane), edit durations)
    for lane in first_lane..first_lane + lanes {
      if not has_trial(sure, lane) { continue }
      expected = plain.schedule(run.model.plan, durations.map(row => row[lane - first_lane]))
      if not shortcut_agrees(expected, shortcut, batch, lane) { differs(first_trial + lane) }
      @add(run.model, first_trial + lane, expected)
    }
  }
}

// Checks and counts these trials, which are in the first lanes of a batch of the full passes.
pub fn Recount.check_passes(
  edit self,
  model: Model,
  trials: [Size],
  durations: [Row],
  batch: Passes,
) {
  require trials.size <= lanes

  for lane, trial in trials {
    expected = plain.schedule(model.plan, durations.map(row => row[lane]))
    if not passes_agree(expected, batch, lane) { differs(trial) }
    @add(model, trial, expected)
  }
}

fn shortcut_agrees(expected: Schedule, shortcut: Shortcut, batch: Batch, lane: Size) -> Bool {
  for job, place in shortcut.arc_of {
    is_critical = place is some(arc) and has_trial(batch.critical[arc], lane)
    if is_critical != expected.is_critical(job) { return false }
  }

  batch.finish[lane] == expected.finish
}

fn passes_agree(expected: Schedule, batch: Passes, lane: Lane) -> Bool {
  for job, critical in batch.critical {
    if has_lane(critical, lane) != expected.is_critical(job) { return false }
  }

  batch.finish[lane] == expected.finish
}

fn differs(trial: Size) { panic("trial {trial + 1} differs from the plain version") }

fn Recount.add(edit self, model: Model, trial: Size, schedule: Schedule) {
  edit outcome = if schedule.finish <= model.deadline { @on_time } else { @late }
  outcome.trials += 1
  outcome.critical.grow_to(model.estimates.size, 0)
  for job in 0..model.estimates.size { outcome.critical[job] += Int(schedule.is_critical(job)) }

  @finishes.increment(max(schedule.finish.ceil_div(model.hours.minutes()) - 1, 0))
  @sum_of_numbers += trial
}

pub fn Recount.merge(edit self, other: Recount) {
  @on_time.merge(other.on_time)
  @late.merge(other.late)
  for day, count in other.finishes { @finishes.get_or_insert(day, 0) += count }
  @sum_of_numbers += other.sum_of_numbers
}

fn Outcome.merge(edit self, other: Outcome) {
  @trials += other.trials
  @critical.grow_to(other.critical.size, 0)
  for job, count in other.critical { @critical[job] += count }
}

// Whether this has seen the trials `0..trials`, and has the same counts as the tally.
pub fn Recount.confirms(self, tally: Tally, trials: Size) -> Bool {
  jobs = List.filled_by(tally.jobs.size, job => Criticality {
    when_late: @late.critical.get(job) else 0,
    when_on_time: @on_time.critical.get(job) else 0,
  })

  @on_time.trials + @late.trials == trials
    and @sum_of_numbers == i128(trials) * (trials - 1) / 2
    and tally == Tally { on_time: @on_time.trials, late: @late.trials, finishes: @finishes, jobs }
}
