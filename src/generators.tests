import ./helpers

test "the generator is xoshiro128++" {
  var generators = Generators { a: [1], b: [2], next_b: [1 ^ 2 ^ 3], d: [4] }
  for expected in [641, 1_573_767, 3_222_811_527, 3_517_856_514, 836_907_274] {
    expect generators.bits() == [u32(expected)]
    generators.step()
  }
}

test "each lane has its trial's numbers, however many are skipped" (seed: u64, first: u32) {
  trials: [Size; 3] = [first, 0, 1 << 53]
  expected = trials.map(trial => helpers.plain_bits(seed, trial, 29))
  var generators = Generators.new(seed, trials), at = 0
  for steps in 0..8 {
    generators.advance(u32(steps))
    at += steps
    for k in 0..3 { expect generators.bits()[k] == expected[k][at] }
  }
}
