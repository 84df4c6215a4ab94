import ./calendar { Hours }
import ./draws { exactly }
import ./plan { Plan }

// Counts two jobs side by side, with a schedule for each of these trials.
fn recount(trials: [(Size, [u32; 2])]) -> Recount {
  (plan, hours) = (Plan.new([[], []]), Hours { start: 0, end: 10 })
  model = Model { plan, estimates: [exactly(0); 2], deadline: 20, hours }
  var counted = Recount.new()
  for (trial, durations) in trials { counted.add(model, trial, plain.schedule(plan, durations)) }
  counted
}

fn three_trials() -> Tally {
  Tally {
    on_time: 2,
    late: 1,
    finishes: Map.of_pairs([(0, 1), (1, 1), (2, 1)]),
    jobs: [Criticality { when_on_time: 2 }, Criticality { when_on_time: 1, when_late: 1 }],
  }
}

test "the right tally is confirmed, in whatever pieces it was recounted" {
  var counted = recount([(2, [20, 5])])
  counted.merge(Recount.new())
  counted.merge(recount([(0, [0, 0]), (1, [3, 21])]))
  expect counted.confirms(three_trials(), 3)
}

test "a tally with any one count wrong isn't confirmed" {
  var tally = three_trials()
  match each(0..5) {
    0 => tally.on_time += 1
    1 => tally.late += 1
    2 => tally.finishes[2] += 1
    3 => tally.jobs[0].when_late += 1
    else => tally.jobs[1].when_on_time += 1
  }

  expect not recount([(2, [20, 5]), (0, [0, 0]), (1, [3, 21])]).confirms(tally, 3)
}

test "nor is one that lost a trial, even if it repeated another" {
  expect not recount([(2, [20, 5]), (0, [0, 0]), (1, [3, 21])]).confirms(three_trials(), 4)
  expect not recount([(1, [20, 5]), (0, [0, 0]), (1, [3, 21])]).confirms(three_trials(), 3)
}
