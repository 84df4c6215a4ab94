import random
import ./calendar { Hours }
import ./draws { Estimate }
import ./helpers
import ./plain
import ./plan { Plan }
import ./tally { Criticality }

const short_days = Hours { start: 0, end: 10 }

// One trial at a time, with no batches, parts or shortcut.
fn plain_tally(model: Model, seed: u64, trials: Size) -> Tally {
  var tally = Tally { jobs: model.estimates.map(_ => Criticality {}) }
  for trial in 0..trials {
    done = plain.schedule(model.plan, helpers.plain_durations(model.estimates, seed, trial))
    is_late = done.finish > model.deadline
    if is_late { tally.late += 1 } else { tally.on_time += 1 }

    var day = 0
    while (day + 1) * model.hours.minutes() < done.finish { day += 1 }
    tally.finishes.increment(day)

    for job in 0..model.estimates.size {
      if not done.is_critical(job) { continue }
      if is_late { tally.jobs[job].when_late += 1 } else { tally.jobs[job].when_on_time += 1 }
    }
  }

  tally
}

fn any_model(seed: u64) -> Model {
  var rng = random.new(seed)
  job_count = 1 + rng.below(8)
  estimates = helpers.any_estimates(edit rng, job_count, 20)
  plan = Plan.new(helpers.any_waits(edit rng, job_count))
  likely = plain.schedule(plan, estimates.map(estimate => estimate.likeliest))
  Model { plan, estimates, deadline: likely.finish, hours: short_days }
}

test "the tally is that of the trials taken one at a time" (seed: u64, extra_trials: u8) {
  (model, trials) = (any_model(seed), 1 + Int(extra_trials))
  expect simulate(model, seed, trials) == plain_tally(model, seed, trials)
}

test "the tally is the same without the shortcut, and whichever jobs it draws" (seed: u32) {
  (model, trials) = (any_model(seed), 150)
  var rng = random.new(seed)
  is_drawn = model.estimates.map(_ => rng.below(3) > 0)
  run = Run { model, sampler: Sampler.new(model.estimates, seed), shortcut: none, check: false }
  shortcut = Shortcut.new(model.plan, model.estimates, is_drawn, seed)

  expected = plain_tally(model, seed, trials)
  expect tally_part(run, 0, trials).0 == expected
  expect tally_part(Run { ..run, shortcut, check: true }, 0, trials).0 == expected
  expect tally_on_all_cores(Run { ..run, check: true }, trials) == expected
  expect tally_on_all_cores(Run { ..run, shortcut, check: true }, trials) == expected
}

test "no trial is lost or repeated at the edge of a batch or a part" {
  (model, trials) = (any_model(5), each(1, 31, 32, 33, 63, 64, 65, 1023, 1024, 1025, 2049))
  expected = plain_tally(model, 5, trials)
  expect simulate(model, 5, trials) == expected

  // The pilot turns the shortcut down for the fewest of these.
  shortcut = Shortcut.new(model.plan, model.estimates, model.estimates.map(_ => true), 5)
  run = Run { model, sampler: Sampler.new(model.estimates, 5), shortcut, check: false }
  expect tally_on_all_cores(run, trials) == expected
}

test "finishing on the last minute is on time, and a minute later is late" {
  estimates = [Estimate { shortest: 20, likeliest: 20, longest: 20 }]
  model = Model { plan: Plan.new([[]]), estimates, deadline: 20, hours: short_days }
  expect simulate(model, 1, 50).on_time == 50
  expect simulate(Model { ..model, deadline: 19 }, 1, 50).late == 50
  expect simulate(Model { ..model, deadline: 1 << 32 }, 1, 50).on_time == 50
}

test "two jobs side by side have the odds that probability gives" {
  estimates = [Estimate { shortest: 0, likeliest: 5000, longest: 10_000 }; 2]
  model = Model { plan: Plan.new([[], []]), estimates, deadline: 5000, hours: short_days }
  tally = simulate(model, 1, 20_000)

  // Each is done in time in half of the trials, and is the later one in half of the rest. The
  // margins are three standard errors.
  expect (tally.on_time - 5000).abs() < 185
  expect tally.jobs.all(job => (job.when_late - 7500).abs() < 205)
}

test "the parts cover the trials end to end, and stay few however many trials there are" {
  trials: TrialCount = each(1, 64, 65, 200_000, (1 << 34) + 1, 1 << 53)
  parts = divide(trials)
  expect parts.size <= max_parts
  expect parts[0].first == 0 and parts[parts.size - 1].end == trials
  for at in 1..parts.size { expect parts[at].first == parts[at - 1].end }
}
