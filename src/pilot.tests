fn choice(waits_for: [List<Int>], ranges: [(u32, u32)]) -> List<Bool>? {
  estimates = ranges.map(((shortest, longest)) => Estimate {
    shortest,
    likeliest: (shortest + longest) / 2,
    longest,
  })

  choose(Plan.new(waits_for), estimates, Sampler.new(estimates, 1), 320)
}

test "a job is drawn if it's often critical, or would be at its longest" {
  expect choice([[], [], []], [(100, 200), (0, 101), (0, 160)]) == [true, false, true]
}

test "slack that one guess has used isn't there for the next" {
  expect choice([[], [], [1]], [(1000, 1000), (0, 600), (0, 400)]) == [true, false, true]
}

test "a job that has to be drawn doesn't make those after it be drawn too" {
  expect choice([[], [], [1], [2]], [(1000, 1000), (0, 1000), (0, 0), (0, 0)])
    == [true, true, false, false]
}

test "the shortcut isn't used for a production or a critical job that's too long for it" {
  expect choice([[], [0]], [(30_000, 40_000), (30_000, 40_000)]) is none
  expect choice([[]], [(0, 65_535)]) is none
}

test "the shortcut isn't used if the pilot run is too short to find the jobs that matter" {
  estimates = List.filled(100, Estimate { shortest: 0, likeliest: 50, longest: 100 })
  (plan, sampler) = (Plan.new(List.filled(100, List<Int>())), Sampler.new(estimates, 1))
  expect choose(plan, estimates, sampler, lanes) is none
  expect choose(plan, estimates, sampler, 2 * lanes) is not none
}
