import random
import ./helpers
import ./plain

// Compares every time that either pass works out, in every lane, with the plain version's.
fn expect_plain_results(edit passes: Passes, plan: Plan, durations: [Row]) {
  var earliest_finish = List.filled(durations.size, [u32(0); lanes])
  _ = forward(plan, durations, edit earliest_finish)
  passes.run(plan, durations)

  for lane in 0..lanes {
    expected = plain.schedule(plan, durations.map(row => row[lane]))
    expect passes.finish[lane] == expected.finish
    for job, duration in durations {
      expect earliest_finish[job][lane] == expected.earliest_finish[job]
      expect passes.times[job][lane] + duration[lane] == expected.latest_finish[job]
      expect has_lane(passes.critical[job], lane) == expected.is_critical(job)
    }
  }
}

fn any_durations(edit rng: random.Rng, job_count: Size, limit: Int) -> List<Row> {
  var rows = List.filled(job_count, [u32(0); lanes])
  for edit row in rows {
    for edit minutes in row { minutes = u32(rng.below(limit)) }
  }

  rows
}

test "every lane agrees with the plain version, batch after batch" (seed: u32) {
  var rng = random.new(seed)
  job_count = rng.below(25)
  plan = Plan.new(helpers.any_waits(edit rng, job_count))
  var passes = Passes.new(job_count)

  // Tiny durations make ties and jobs of no length common.
  for limit in [100_000_000, 3, 2000] {
    expect_plain_results(edit passes, plan, any_durations(edit rng, job_count, limit))
  }
}

test "three hundred jobs agree with the plain version" {
  var rng = random.new(1), passes = Passes.new(300)
  plan = Plan.new(helpers.any_waits(edit rng, 300))
  expect_plain_results(edit passes, plan, any_durations(edit rng, 300, 5000))
}

test "times up to the largest u32 agree with the plain version" {
  var passes = Passes.new(3), rising = [u32(0); lanes], rest = [u32(0); lanes]
  for lane in 0..lanes {
    rising[lane] = u32(lane) << 27
    rest[lane] = u32.max_value() - rising[lane]
  }

  expect_plain_results(edit passes, Plan.new([[], [0], []]), [rising, rest, rising])
  expect passes.finish == [u32.max_value(); lanes]
}
