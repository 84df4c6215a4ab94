import ./calendar { Hours }
import ./draws { exactly }
import ./plan { Plan }

// Counts two jobs side by side, with a schedule for each of these trials.
fn recount(trials: [(Size, [u32; 2])]) -> Recount {
  (plan, hours) = (Plan.new([[], []]), Hours { start: 0, end: 10 })
  model = Model { plan, estimates: [exactly(0); 2], deadline: 20, hours }
  var counted = Recount.new()
  for (trial, durations) in trials { counted.add(model, trial, plain.schedule(plan, durations)) }
  counted
}

fn three_trials() -> Tally {
  Tally {
    on_time: 2,
    late: 1,
    finishes: Map.of_pairs([(0, 1), (1, 1), (2, 1)]),
    jobs: [Criticality { when_on_time: 2 }, Criticality { when_on_time: 1, when_late: 1 }],
  }
}

test "the right tally is confirmed, in whatever pieces it was recounted" {
  var counted = recount([(2, [20, 5])])
  counted.merge(Recount.new())
  counted.merge(recount([(0, [0, 0]), (1, [3, 21])]))
  expect counted.confirms(three_trials(), 3)
}

test "a tally with any one count wrong isn't confirmed" {
  var tally = three_trials()
  match each(0..5) {
    0 => tally.on_time += 1
    1 => tally.late += 1
    2 => tally.finishes[2] += 1
    3 => tally.jobs[0].when_late += 1
    else => tally.jobs[1].when_on_time += 1
  }

  expect not recount([(2, [20, 5]), (0, [0, 0]), (1, [3, 21])]).confirms(tally, 3)
}

test "a tally that lost a trial isn't confirmed, even if it repeated another" {
  expect not recount([(2, [20, 5]), (0, [0, 0]), (1, [3, 21])]).confirms(three_trials(), 4)
  expect not recount([(1, [20, 5]), (0, [0, 0]), (1, [3, 21])]).confirms(three_trials(), 3)
}

test "the check notices a wrong finish or a wrong critical job, in just that lane" {
  plan = Plan.new([[], []])
  var durations = [[u32(10); lanes], [u32(5); lanes]], batch = Passes.new(2)
  batch.run(plan, durations)

  durations[0][3] = 11   // This changes only the finish.
  durations[1][31] = 10  // This changes only which jobs are critical.
  for lane in 0..lanes {
    expected = plain.schedule(plan, durations.map(row => row[lane]))
    expect passes_agree(expected, batch, lane) == (lane != 3 and lane != 31)
  }
}

test "the check notices when the shortcut has a wrong finish or a wrong critical job" {
  plan = Plan.new([[], [], []])
  estimates = [10, 5, 5].map(minutes => exactly(u32(minutes)))
  shortcut = Shortcut.new(plan, estimates, [true, true, false], 1)
  var batch = Batch.new(shortcut)
  batch.run(shortcut, 0)

  expect shortcut_agrees(plain.schedule(plan, [10, 5, 5]), shortcut, batch, 63)
  wrong: [u32; 3] = each([11, 5, 5], [10, 10, 5], [10, 5, 10])
  expect not shortcut_agrees(plain.schedule(plan, wrong), shortcut, batch, 63)
}
