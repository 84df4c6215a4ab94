import random
import ./helpers

fn critical_jobs(done: Schedule) -> List<Int> {
  List.filled_by(done.earliest_finish.size, job => job).filter(job => done.is_critical(job))
}

// Jobs 1 and 2 both wait for 0, and 3 waits for both of them.
fn diamond() -> Plan { Plan.new([[], [0], [0], [1, 2]]) }

test "the longer branch sets the finish, and the shorter has slack" {
  done = schedule(diamond(), [10, 50, 20, 5])
  expect done
    == Schedule { earliest_finish: [10, 60, 30, 65], latest_finish: [10, 60, 60, 65], finish: 65 }
  expect critical_jobs(done) == [0, 1, 3]
}

test "branches that tie are both critical" {
  expect critical_jobs(schedule(diamond(), [10, 20, 20, 0])) == [0, 1, 2, 3]
}

test "a job that nothing waits for still has to be done" {
  done = schedule(Plan.new([[], [], [1]]), [90, 10, 20])
  expect done.finish == 90
  expect critical_jobs(done) == [0]
}

// The length of the longest chain of jobs that ends with this one, found by trying every chain.
fn longest_chain(waits_for: [List<Int>], durations: [u32], job: Int) -> Int {
  before = waits_for[job].map(earlier => longest_chain(waits_for, durations, earlier)).max() else 0
  before + durations[job]
}

test "the finish is the longest chain, and a job is critical just if it can delay that" (
  seed: u32,
) {
  var rng = random.new(seed)
  waits_for = helpers.any_waits(edit rng, 1 + rng.below(10))
  durations = List.filled_by(waits_for.size, _ => u32(rng.below(4)))
  plan = Plan.new(waits_for)
  done = schedule(plan, durations)

  chains = List.filled_by(waits_for.size, job => longest_chain(waits_for, durations, job))
  expect done.earliest_finish == chains
  expect done.finish == chains.max()
  for job in 0..durations.size {
    var delayed = copy durations
    delayed[job] += 1
    expect done.is_critical(job) == (schedule(plan, delayed).finish > done.finish)
  }
}
