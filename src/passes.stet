// The critical path method for a batch of trials at once. Each lane of a vector carries one trial,
// and all of them follow the same plan, so no lane ever branches differently from another.
import masks
import ./chains { done_at, finish_of, is_critical, time_after }
import ./plan { Plan }

part proofs/passes

// Two AVX-512 vectors, or four of AVX2. Sixteen lanes were 15% slower, and 64 were no faster.
pub const lanes = 32

pub type Lane = Int where 0 <= it < lanes

// A number of minutes for each trial in a batch.
pub type Row = [u32; lanes]

// Bit k stands for the trial in lane k.
pub type LaneSet = u32

pub fn has_lane(set: LaneSet, lane: Lane) -> Bool { ((set >> lane) & 1) == 1 }

// One trial's number from each row.
pub spec fn column(rows: [Row], lane: Int) -> [u32] {
  opaque

  claim result.size == rows.size
  claim if 0 <= lane < lanes {
    every job in 0..rows.size { result[job] == rows[job][lane] }
  }

  rows.map(row => if 0 <= lane < lanes { row[lane] } else { 0 })
}

// Holds the results for one batch, and is reused for the next.
pub type Passes {
  // When the last job is done, in each trial.
  pub readonly finish: Row,
  // For each job, the trials in which it's on the critical path.
  pub readonly critical: List<LaneSet>,
  // Each job's earliest finish, until the backward pass replaces that with its latest start. One
  // list serves for both, so that more of a batch stays in the fastest cache.
  times: List<Row>,
}

pub fn Passes.new(job_count: Size) -> Passes {
  Passes {
    finish: [0; lanes],
    critical: List.filled(job_count, LaneSet(0)),
    times: List.filled(job_count, [u32(0); lanes]),
  }
}

// Takes a row of durations for each job. Panics if a trial's finish doesn't fit in a u32.
pub fn Passes.run(edit self, plan: Plan, durations: [Row]) {
  require durations.size == plan.job_count(), @critical.size == plan.job_count()
  claim @critical.size == old @critical.size
  claim every lane in 0..lanes { @finish[lane] == finish_of(plan, column(durations, lane)) }
  claim every job in 0..durations.size { marks_critical(plan, durations, @critical[job], job) }

  @finish = forward(plan, durations, edit @times)
  backward(plan, durations, @finish, edit @times, edit @critical)
}

// The set has just the trials in which this job is critical.
pub spec fn marks_critical(plan: Plan, durations: [Row], set: LaneSet, job: Int) -> Bool {
  opaque
  every lane in 0..lanes {
    has_bit32(set, lane) == is_critical(plan, column(durations, lane), job)
  }
}

// The latest that each job could start without delaying the finish.
pub inline fn Passes.latest_starts(self) -> [Row] { @times }

// Sets each job's time to its earliest finish, and returns the latest of those.
simd fn forward(plan: Plan, durations: [Row], edit times: [Row]) -> Row {
  proved require durations.size == plan.job_count()
  claim every job in 0..durations.size {
    job < times.size and is_done_at(plan, durations, times[job], job)
  }

  claim every k in 0..lanes { result[k] == finish_of(plan, column(durations, k)) } by {
    finish_is_last(plan, durations, result, k)
  }

  var finish = [u32(0); lanes]
  for at, job in plan.order {
    invariant every done in 0..durations.size {
      if plan.turn(done) < at {
        done < times.size and is_done_at(plan, durations, times[done], done)
      }
    }

    waits = plan.waits_for(job)
    var time = [u32(0); lanes]
    for count, earlier in waits {
      invariant every k in 0..lanes { time[k] == last_of(plan, column(durations, k), waits, count) }

      earlier_finish = times[earlier]
      proof unfold is_done_at(plan, durations, earlier_finish, earlier)
      for k in 0..lanes { time[k] = max(time[k], earlier_finish[k]) }
    }

    spec start = time
    duration = durations[job]
    for k in 0..lanes { time[k] += duration[k] }
    for k in 0..lanes { finish[k] = max(finish[k], time[k]) }
    proof done_after_waits(plan, durations, waits, start, time, job)
    times[job] = time
  }

  finish
}

// Changes each job's time from its earliest finish to its latest start. A job is critical in the
// lanes where its earliest finish is also its latest.
simd fn backward(
  plan: Plan,
  durations: [Row],
  finish: Row,
  edit times: [Row],
  edit critical: [LaneSet],
) {
  proved require durations.size == plan.job_count(), critical.size == durations.size
  proved require every job in 0..durations.size {
    job < times.size and is_done_at(plan, durations, times[job], job)
  }

  proved require every k in 0..lanes { finish[k] == finish_of(plan, column(durations, k)) }
  claim every job in 0..durations.size { marks_critical(plan, durations, critical[job], job) }

  for left, job in reverse plan.order {
    invariant every other in 0..durations.size {
      if plan.turn(other) < left {
        is_done_at(plan, durations, times[other], other)
      } else {
        is_latest_start(plan, durations, finish, times[other], other)
          and marks_critical(plan, durations, critical[other], other)
      }
    }

    proof plan.turn_of(left)
    followers = plan.followers_of(job)
    var time = finish
    for count, follower in followers {
      invariant every k in 0..lanes {
        time[k] == finish[k] - longest_of(plan, column(durations, k), followers, count)
      }

      follower_start = times[follower]
      for k in 0..lanes { time[k] = min(time[k], follower_start[k]) }
    }

    spec latest_finish = time
    prove every k in 0..lanes {
      time[k] == finish[k] - time_after(plan, column(durations, k), job)
    } by {
      longest_of_followers(plan, column(durations, k), followers, job)
    }

    earliest_finish = times[job]
    critical[job] = masks.bitmask_x32(k => time[k] == earliest_finish[k])
    proof no_slack_is_critical(plan, durations, finish, earliest_finish, time, critical[job], job)

    duration = durations[job]
    for k in 0..lanes { time[k] -= duration[k] }

    times[job] = time
  }
}
