// What the backward pass knows as it goes.
part of plain

// The job's latest finish leaves time for the followers from this turn on, and isn't too early.
spec fn allows_for(
  plan: Plan,
  durations: [u32],
  finish: Int,
  latest: Int,
  job: Int,
  turn: Int,
) -> Bool {
  finish - time_after(plan, durations, job) <= latest <= finish
    and every later in 0..durations.size {
      if plan.needs(later, job) and plan.turn(later) >= turn {
        latest + durations[later] + time_after(plan, durations, later) <= finish
      }
    }
}

proof fn settled(plan: Plan, durations: [u32], finish: Int, latest: Int, job: Int, turn: Int) {
  require durations.size == plan.order.size, turn <= plan.turn(job) + 1
  require allows_for(plan, durations, finish, latest, job, turn)
  claim latest == finish - time_after(plan, durations, job)

  chains.leaves_time_for_followers(plan, durations, job)
}
