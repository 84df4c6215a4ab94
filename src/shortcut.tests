import random
import ./draws { exactly }
import ./helpers
import ./plain

// Compares a batch with the plain version, and returns how many trials it was unsure of.
fn expect_plain_results(plan: Plan, estimates: [Estimate], is_drawn: [Bool], seed: u64) -> Int {
  shortcut = Shortcut.new(plan, estimates, is_drawn, seed)
  var batch = Batch.new(shortcut)
  batch.run(shortcut, 0)  // Nothing of this may be left in the next.
  batch.run(shortcut, 1000)

  for lane in 0..width {
    durations = helpers.plain_durations(estimates, seed, 1000 + lane)

    // It's unsure just when it has to be.
    with_guesses = plain.schedule(plan, List.filled_by(durations.size, job => {
      if is_drawn[job] { durations[job] } else { estimates[job].longest }
    }))

    var is_unsure = with_guesses.finish >= lane_limit
    for job in 0..durations.size {
      if not is_drawn[job] and with_guesses.is_critical(job) { is_unsure = true }
    }

    expect has_trial(batch.unsure, lane) == is_unsure
    if is_unsure { continue }

    expected = plain.schedule(plan, durations)
    expect batch.finish[lane] == expected.finish
    for job, place in shortcut.arc_of {
      is_critical = place is some(arc) and has_trial(batch.critical[arc], lane)
      expect is_critical == expected.is_critical(job)
    }
  }

  batch.unsure.count_ones()
}

test "every trial that the shortcut is sure of agrees with the plain version" (seed: u32) {
  var rng = random.new(seed)
  job_count = rng.below(16)
  plan = Plan.new(helpers.any_waits(edit rng, job_count))

  // Tiny durations make ties common, and large ones run out of 16 bits.
  estimates = helpers.any_estimates(edit rng, job_count, [3, 500, 30_000, 90_000][rng.below(4)])
  is_drawn = estimates.map(estimate => estimate.is_narrow() and rng.below(4) > 0)
  _ = expect_plain_results(plan, estimates, is_drawn, seed)
}

test "the shortcut is unsure if a guessed job could tie for critical, but not a minute short" {
  plan = Plan.new([[], []])
  expect expect_plain_results(plan, [exactly(9), exactly(8)], [true, false], 1) == 0
  expect expect_plain_results(plan, [exactly(9), exactly(9)], [true, false], 1) == width
}

test "the shortcut is unsure from the first minute that 16 bits can't tell from more" {
  plan = Plan.new([[], [0], each([0], [1])])
  (last, unsure) = each((25_534, 0), (25_535, width), (65_535, width))
  estimates = [exactly(40_000), exactly(0), exactly(u32(last))]
  expect expect_plain_results(plan, estimates, [true; 3], 1) == unsure
}
