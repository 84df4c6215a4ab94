// The critical path method for a batch of trials at once. Each lane of a vector carries one trial,
// and all of them follow the same plan, so no lane ever branches differently from another.
import masks
import ./plan { Plan }

// Two AVX-512 vectors, or four of AVX2. Sixteen lanes were 15% slower, and 64 were no faster.
pub const lanes = 32

pub type Lane = Int where 0 <= it < lanes

// A number of minutes for each trial in a batch.
pub type Row = [u32; lanes]

// Bit k stands for the trial in lane k.
pub type LaneSet = u32

pub fn has_lane(set: LaneSet, lane: Lane) -> Bool { ((set >> lane) & 1) == 1 }

// Holds the results for one batch, and is reused for the next.
pub type Passes {
  // When the last job is done, in each trial.
  pub readonly finish: Row,
  // For each job, the trials in which it's on the critical path.
  pub readonly critical: List<LaneSet>,
  // Each job's earliest finish, until the backward pass replaces that with its latest start. One
  // list serves for both, so that more of a batch stays in the fastest cache.
  times: List<Row>,
}

pub fn Passes.new(job_count: Size) -> Passes {
  Passes {
    finish: [0; lanes],
    critical: List.filled(job_count, LaneSet(0)),
    times: List.filled(job_count, [u32(0); lanes]),
  }
}

// Takes a row of durations for each job. Panics if a trial's finish doesn't fit in a u32.
pub fn Passes.run(edit self, plan: Plan, durations: [Row]) {
  require durations.size == plan.job_count(), @critical.size == plan.job_count()

  @finish = forward(plan, durations, edit @times)
  backward(plan, durations, @finish, edit @times, edit @critical)
}

// The latest that each job could start without delaying the finish.
pub inline fn Passes.latest_starts(self) -> [Row] { @times }

// Sets each job's time to its earliest finish, and returns the latest of those.
simd fn forward(plan: Plan, durations: [Row], edit times: [Row]) -> Row {
  var finish = [u32(0); lanes]
  for job in plan.order {
    var time = [u32(0); lanes]
    for earlier in plan.waits_for(job) {
      earlier_finish = times[earlier]
      for k in 0..lanes { time[k] = max(time[k], earlier_finish[k]) }
    }

    duration = durations[job]
    for k in 0..lanes { time[k] += duration[k] }
    for k in 0..lanes { finish[k] = max(finish[k], time[k]) }
    times[job] = time
  }

  finish
}

// Changes each job's time from its earliest finish to its latest start. A job is critical in the
// lanes where its earliest finish is also its latest.
simd fn backward(
  plan: Plan,
  durations: [Row],
  finish: Row,
  edit times: [Row],
  edit critical: [LaneSet],
) {
  for job in reverse plan.order {
    var time = finish
    for follower in plan.followers_of(job) {
      follower_start = times[follower]
      for k in 0..lanes { time[k] = min(time[k], follower_start[k]) }
    }

    earliest_finish = times[job]
    critical[job] = masks.bitmask_x32(k => time[k] == earliest_finish[k])

    duration = durations[job]
    for k in 0..lanes { time[k] -= duration[k] }
    times[job] = time
  }
}
