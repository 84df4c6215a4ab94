// Runs the trials on all cores, and counts what happens in them.
import masks
import parallel
import ./calendar { Hours }
import ./draws { Estimate, Sampler }
import ./passes { Lane, LaneSet, Passes, Row, has_lane, lanes }
import ./plain
import ./plan { Plan }

pub data Model {
  plan: Plan,
  estimates: List<Estimate>,
  // The working minutes before opening.
  deadline: Size,
  hours: Hours,
} where estimates.size == plan.job_count()

// The largest counts that a float holds exactly, as the margins of error need.
pub type TrialCount = Int where 1 <= it <= 1 << 53

// In how many trials a job was on the critical path.
pub data Criticality { when_late: Size = 0, when_on_time: Size = 0 }

pub data Tally {
  on_time: Size = 0,
  late: Size = 0,
  // How many trials finished on each working day.
  finishes: Map<Int, Int> = Map(),
  jobs: List<Criticality>,
}

pub fn Tally.trials(self) -> Size { @on_time + @late }

// How many trials were done by the end of this working day.
pub fn Tally.finished_by(self, day: Int) -> Size {
  var total = 0
  for finish_day, count in @finishes {
    if finish_day <= day { total += count }
  }

  total
}

// The first working day by whose end at least this percentage of the trials were done.
pub fn Tally.day_reaching(self, percent: Int) -> Size {
  require 1 <= percent <= 100, @trials() > 0

  var done = 0
  for day in @finishes.keys().sorted() {
    done += @finishes[day]
    if done * 100 >= percent * @trials() { return day }
  }

  panic("every trial finishes on some day")
}

// Enough pieces of work to keep the cores evenly busy. The result doesn't depend on it.
const max_parts = 32

// The model's longest possible schedule has to fit in a u32. With `check`, each trial is also
// worked out in the plain way, and any difference is a panic, since only a bug can cause one.
pub fn simulate(model: Model, seed: u64, trials: TrialCount, check: Bool = false) -> Tally {
  part_size = trials.ceil_div(max_parts).round_up(lanes)
  parts = parallel.filled_by(trials.ceil_div(part_size), part => {
    run_trials(model, seed, part * part_size, min((part + 1) * part_size, trials), check)
  })

  var total = Tally.new(model.estimates.size)
  for part in parts { total.add_tally(part) }
  total
}

fn run_trials(model: Model, seed: u64, first: Size, end: Size, check: Bool) -> Tally {
  job_count = model.estimates.size
  var tally = Tally.new(job_count), batch = Passes.new(job_count)
  var durations = List.filled(job_count, [u32(0); lanes])
  sampler = Sampler.new(model.estimates, seed)
  for first_trial in first..end by lanes {
    sampler.draw(draws.trials_from(first_trial), edit durations)
    batch.run(model.plan, durations)
    count = min(end - first_trial, lanes)
    tally.add_batch(model, batch, count)

    if not check { continue }
    for lane in 0..count {
      if not agrees_with_plain(model.plan, durations, batch, lane) {
        panic("trial {first_trial + lane + 1} differs from the plain version")
      }
    }
  }

  tally
}

fn agrees_with_plain(plan: Plan, durations: [Row], batch: Passes, lane: Lane) -> Bool {
  expected = plain.schedule(plan, durations.map(row => row[lane]))
  for job, critical in batch.critical {
    if has_lane(critical, lane) != expected.is_critical(job) { return false }
  }

  batch.finish[lane] == expected.finish
}

fn Tally.new(job_count: Size) -> Tally { Tally { jobs: List.filled(job_count, Criticality {}) } }

// Counts the batch's first `count` lanes. In the last batch, the rest are trials nobody asked for.
simd fn Tally.add_batch(edit self, model: Model, batch: Passes, count: Size) {
  require count <= lanes, batch.critical.size == @jobs.size

  counted: LaneSet = masks.bitmask_x32(k => k < count)
  late = counted & masks.bitmask_x32(k => batch.finish[k] > model.deadline)
  on_time = counted & ~late
  @late += late.count_ones()
  @on_time += on_time.count_ones()
  for finish in batch.finish[..count] { @finishes.increment(model.hours.day_of(finish)) }
  for job, critical in batch.critical {
    @jobs[job].when_late += (critical & late).count_ones()
    @jobs[job].when_on_time += (critical & on_time).count_ones()
  }
}

fn Tally.add_tally(edit self, other: Tally) {
  @on_time += other.on_time
  @late += other.late
  for day, count in other.finishes { @finishes.get_or_insert(day, 0) += count }
  for job, counts in other.jobs {
    @jobs[job].when_late += counts.when_late
    @jobs[job].when_on_time += counts.when_on_time
  }
}
