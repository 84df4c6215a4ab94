import ./helpers

fn estimate(shortest: u32, likeliest: u32, longest: u32) -> Estimate {
  Estimate { shortest, likeliest, longest }
}

fn batch(estimates: [Estimate], seed: u64, first_trial: Size) -> List<Row> {
  var durations = List.filled(estimates.size, [u32(0); lanes])
  Sampler.new(estimates, seed).draw(trials_from(first_trial), edit durations)
  durations
}

test "each job gets the next of its trial's numbers" (
  estimates: List<Estimate>,
  seed: u64,
  trial: u32,
) {
  rows = batch(estimates, seed, trial)
  for lane in 0..lanes {
    for job, bits in helpers.plain_bits(seed, trial + lane, estimates.size) {
      expect rows[job][lane] == estimates[job].duration(bits)
    }
  }
}

test "every duration is within its estimate" (estimates: List<Estimate>, seed: u64, trial: u32) {
  for job, row in batch(estimates, seed, trial) {
    expect row.all(minutes => estimates[job].shortest <= minutes <= estimates[job].longest)
  }
}

test "the extreme draws reach both ends of the widest narrow estimates" {
  widest = each(estimate(0, 0, 32_767), estimate(1, 32_768, 65_535), estimate(10, 32_777, 32_777))
  expect widest.is_narrow()
  expect widest.triangle().scaled_duration(0) >> 16 == widest.shortest
  expect widest.triangle().scaled_duration(0xffff_ffff) >> 16 == widest.longest
}

test "the extreme draws reach both ends of a wider estimate" {
  wide = estimate(10, each(10, 30_000, 65_545), 65_545)
  expect wide.duration(0) == 10
  expect wide.duration(0xffff_ffff) == 65_545
}

test "a narrow estimate has the same durations in both forms" (
  shortest: u16,
  rise: u16,
  fall: u16,
  bits: u32,
) {
  likeliest = u32(shortest / 2) + u32(rise / 2)
  narrow = estimate(shortest / 2, likeliest, min(likeliest + u32(fall / 2), 65_535))
  expect narrow.triangle().scaled_duration(bits) >> 16 == narrow.duration(bits)
}

test "a trial's durations don't depend on its lane" (seed: u64, trial: u32) {
  estimates = [estimate(0, 500, 9000), estimate(5, 70_000, 4_000_000)]
  (first, shifted) = (batch(estimates, seed, trial), batch(estimates, seed, Int(trial) + 7))
  for job in 0..2 { expect first[job][7..] == shifted[job][..lanes - 7] }
}

// The chance that a triangular variable is at most x, from the textbook.
fn chance_up_to(x: F64, range: Estimate) -> F64 {
  (low, peak, high) = (F64(range.shortest), F64(range.likeliest), F64(range.longest))
  if x <= peak { return (x - low) * (x - low) / ((high - low) * (peak - low)) }
  1.0 - (high - x) * (high - x) / ((high - low) * (high - peak))
}

test "durations follow the triangular distribution, rounded to the nearest minute" {
  range = each(
    estimate(0, 3, 10),
    estimate(60, 60, 960),
    estimate(60, 960, 960),
    estimate(1000, 200_000, 1_000_000),
  )

  var drawn = List<u32>()
  for first_trial in 0..16_000 by lanes { drawn.extend(batch([range], 1, first_trial)[0]) }
  for tenth in 0..10 {
    minutes = range.shortest + (range.longest - range.shortest) * u32(tenth) / 10
    share = F64(drawn.count(other => other <= minutes)) / F64(drawn.size)

    // This is three standard errors.
    expect share.is_near(chance_up_to(F64(minutes) + 0.5, range), 0.012)
  }
}

test "jobs, neighboring trials and neighboring seeds are drawn independently" {
  estimates = [estimate(0, 5000, 10_000); 2]
  var alike = [0; 3]
  for first_trial in 0..16_000 by lanes {
    rows = batch(estimates, 1, first_trial)
    others = [rows[1], batch(estimates, 1, first_trial + 1)[0], batch(estimates, 2, first_trial)[0]]
    for which, other in others {
      for k in 0..lanes {
        alike[which] += Int((rows[0][k] < 5000) == (other[k] < 5000))
      }
    }
  }

  // Half should fall on the same side of the middle, give or take three standard errors.
  expect alike.all(count => (count - 8000).abs() < 190)
}
