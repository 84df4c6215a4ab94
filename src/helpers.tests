// Generated plans and plain versions, for the tests of several modules.
import random
import splitmix
import time { Date }
import ./draws { Estimate }

// A trial's first random numbers, from xoshiro128++ as its authors wrote it.
pub fn plain_bits(seed: u64, trial: Size, count: Size) -> List<u32> {
  var state = splitmix.mix(seed) +% u64(2 * trial) *% splitmix.increment
  (first, second) = (splitmix.next(edit state), splitmix.next(edit state))
  var a = u32.wrap(first), b = u32(first >> 32), c = u32.wrap(second), d = u32(second >> 32)
  var numbers = List<u32>()
  for _ in 0..count {
    numbers.push((a +% d).rotate_left(7) +% a)
    shifted = b <<% 9
    c ^= a
    d ^= b
    b ^= c
    a ^= d
    c ^= shifted
    d = d.rotate_left(11)
  }

  numbers
}

// A trial's durations, drawn one at a time by the 64-bit formula.
pub fn plain_durations(estimates: [Estimate], seed: u64, trial: Size) -> List<u32> {
  bits = plain_bits(seed, trial, estimates.size)
  List.filled_by(estimates.size, job => estimates[job].duration(bits[job]))
}

// What each job waits for, in a plan that has no circle and isn't listed in working order. A job
// may wait for another twice.
pub fn any_waits(edit rng: random.Rng, job_count: Size) -> List<List<Int>> {
  var order = List.filled_by(job_count, job => job)
  rng.shuffle(edit order)

  var waits_for = List.filled(job_count, List<Int>())
  for at in 1..job_count {
    for _ in 0..rng.below(4) { waits_for[order[at]].push(order[rng.below(at)]) }
  }

  waits_for
}

// Estimates whose minutes are all below `limit`.
pub fn any_estimates(edit rng: random.Rng, job_count: Size, limit: Int) -> List<Estimate> {
  List.filled_by(job_count, _ => {
    minutes = List.filled_by(3, _ => u32(rng.below(limit))).sorted()
    Estimate { shortest: minutes[0], likeliest: minutes[1], longest: minutes[2] }
  })
}

pub fn clock_text(minutes: Int) -> Text {
  "{(minutes / 60).zero_pad(2)}:{(minutes % 60).zero_pad(2)}"
}

// Days are numbered from Monday 20 Dec 2027, so that they cross into a new year.
pub fn nth_date(day: Int) -> Date {
  Date.from_day_number(Date { year: 2027, month: 12, day: 20 }.day_number() + day)
}
