// Generated plans, for the tests of several modules.
import random

// What each job waits for, in a plan that has no circle and isn't listed in working order. A job
// may wait for another twice.
pub fn any_waits(edit rng: random.Rng, job_count: Size) -> List<List<Int>> {
  var order = List.filled_by(job_count, job => job)
  rng.shuffle(edit order)

  var waits_for = List.filled(job_count, List<Int>())
  for at in 1..job_count {
    for _ in 0..rng.below(4) { waits_for[order[at]].push(order[rng.below(at)]) }
  }

  waits_for
}
