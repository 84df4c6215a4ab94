// What each row of the full passes holds, and why.
part of passes

spec fn is_done_at(plan: Plan, durations: [Row], time: Row, job: Int) -> Bool {
  opaque
  every k in 0..lanes { time[k] == done_at(plan, column(durations, k), job) }
}

spec fn is_latest_start(plan: Plan, durations: [Row], finish: Row, time: Row, job: Int) -> Bool {
  opaque
  every k in 0..lanes {
    time[k] + chains.minutes_of(column(durations, k), job)
      == finish[k] - time_after(plan, column(durations, k), job)
  }
}

// When the last of the first `count` of these jobs is done.
spec fn last_of(plan: Plan, durations: [u32], jobs: [u32], count: Int) -> Int {
  if count <= 0 or count > jobs.size { return 0 }
  max(last_of(plan, durations, jobs, count - 1), done_at(plan, durations, jobs[count - 1]))
}

proof fn last_of_is_last(plan: Plan, durations: [u32], jobs: [u32], count: Int) {
  require 0 <= count <= jobs.size

  spec last = last_of(plan, durations, jobs, count)
  claim last >= 0
  claim every at in 0..count { done_at(plan, durations, jobs[at]) <= last }
  claim last == 0 or any at in 0..count { done_at(plan, durations, jobs[at]) == last }

  if count > 0 { last_of_is_last(plan, durations, jobs, count - 1) }
}

// The longest chain that begins with one of the first `count` of these jobs.
spec fn longest_of(plan: Plan, durations: [u32], jobs: [u32], count: Int) -> Int {
  if count <= 0 or count > jobs.size { return 0 }
  max(longest_of(plan, durations, jobs, count - 1), chain_from(plan, durations, jobs[count - 1]))
}

spec fn chain_from(plan: Plan, durations: [u32], job: Int) -> Int {
  chains.minutes_of(durations, job) + time_after(plan, durations, job)
}

proof fn longest_of_is_longest(plan: Plan, durations: [u32], jobs: [u32], count: Int) {
  require 0 <= count <= jobs.size

  spec longest = longest_of(plan, durations, jobs, count)
  claim longest >= 0
  claim every at in 0..count { chain_from(plan, durations, jobs[at]) <= longest }
  claim longest == 0 or any at in 0..count { chain_from(plan, durations, jobs[at]) == longest }

  if count > 0 { longest_of_is_longest(plan, durations, jobs, count - 1) }
}

proof fn longest_of_followers(plan: Plan, durations: [u32], followers: [u32], job: Int) {
  require plan.lists_followers(followers, job)
  claim longest_of(plan, durations, followers, followers.size) == time_after(plan, durations, job)

  longest_of_is_longest(plan, durations, followers, followers.size)
  chains.leaves_time_for_followers(plan, durations, job)
}

proof fn done_after_waits(
  plan: Plan,
  durations: [Row],
  waits: [u32],
  start: Row,
  time: Row,
  job: Int,
) {
  require 0 <= job < durations.size, plan.lists_waits(waits, job)
  require every k in 0..lanes {
    start[k] == last_of(plan, column(durations, k), waits, waits.size)
  }

  require every k in 0..lanes { time[k] == start[k] + durations[job][k] }
  claim is_done_at(plan, durations, time, job)

  prove every k in 0..lanes { time[k] == done_at(plan, column(durations, k), job) } by {
    last_of_is_last(plan, column(durations, k), waits, waits.size)
    chains.starts_after_waits(plan, column(durations, k), job)
  }
}

spec fn is_finish_so_far(plan: Plan, durations: [Row], finish: Row, count: Int) -> Bool {
  opaque
  every k in 0..lanes {
    finish[k] == last_of(plan, column(durations, k), plan.order, count)
  }
}

proof fn finish_is_last(plan: Plan, durations: [Row], finish: Row, k: Int) {
  require 0 <= k < lanes, is_finish_so_far(plan, durations, finish, plan.order.size)
  claim finish[k] == finish_of(plan, column(durations, k))

  last_of_is_last(plan, column(durations, k), plan.order, plan.order.size)
}

proof fn no_slack_is_critical(
  plan: Plan,
  durations: [Row],
  finish: Row,
  earliest: Row,
  latest: Row,
  set: LaneSet,
  job: Int,
) {
  require every k in 0..lanes { finish[k] == finish_of(plan, column(durations, k)) }
  require is_done_at(plan, durations, earliest, job)
  require every k in 0..lanes {
    latest[k] == finish[k] - time_after(plan, column(durations, k), job)
  }

  require every k in 0..lanes { has_bit32(set, k) == (latest[k] == earliest[k]) }
  claim marks_critical(plan, durations, set, job)
}
