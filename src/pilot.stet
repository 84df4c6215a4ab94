// Chooses the jobs for the shortcut to draw, by trying a few trials in full. A poor choice only
// costs time, and never changes a result.
import masks
import ./draws { Estimate, Sampler }
import ./passes { LaneSet, Passes, Row, lanes }
import ./plan { Plan }
import ./shortcut { lane_limit }

// Redoing one trial in full takes about as long as drawing one more job in this many.
const redo_cost = 1000

// Returns whether to draw each job, or none if the shortcut doesn't suit this production.
pub fn choose(plan: Plan, estimates: [Estimate], sampler: Sampler, trials: Size) -> List<Bool>? {
  require estimates.size == plan.job_count()

  var durations = List.filled(estimates.size, [u32(0); lanes]), finishes = copy durations
  var batch = Passes.new(estimates.size), misses = List.filled(estimates.size, Size(0))
  var surprises: LaneSet = 0
  for first_trial in 0..trials by lanes {
    sampler.draw(draws.trials_from(first_trial), edit durations)
    batch.run(plan, durations)
    if batch.finish.any(finish => finish >= lane_limit) { return none }
    allowed = first_trial / redo_cost
    surprises = count_misses(plan, estimates, durations, batch, allowed, edit finishes, edit misses)
  }

  // If what it had learned by its last batch failed for most of that, the pilot run was too short
  // for so many jobs, and most trials would be worked out twice.
  if surprises.count_ones() > lanes / 2 { return none }

  is_drawn = misses.map(count => count > trials / redo_cost)
  for job, estimate in estimates {
    if is_drawn[job] and not estimate.is_narrow() { return none }
  }

  is_drawn
}

// A miss is a trial in which guessing a job's longest duration would make it critical. This is a
// forward pass that counts those, and makes the guess for jobs that have had no more than are
// allowed so far. In a miss the job takes its real duration, so that those after it aren't blamed
// too. Returns the trials with a miss by a job that was still being guessed.
simd fn count_misses(
  plan: Plan,
  estimates: [Estimate],
  durations: [Row],
  batch: Passes,
  allowed: Size,
  edit finishes: [Row],
  edit misses: [Size],
) -> LaneSet {
  var surprises: LaneSet = 0
  for job in plan.order {
    var time = [u32(0); lanes]
    for earlier in plan.waits_for(job) {
      earlier_finish = finishes[earlier]
      for k in 0..lanes { time[k] = max(time[k], earlier_finish[k]) }
    }

    duration = durations[job]
    for k in 0..lanes { time[k] += duration[k] }

    (latest_start, longest) = (batch.latest_starts()[job], estimates[job].longest)
    var guessed = copy time, latest_finish = copy latest_start
    for k in 0..lanes { guessed[k] += longest - duration[k] }
    for k in 0..lanes { latest_finish[k] += duration[k] }
    missed = masks.bitmask_x32(k => guessed[k] >= latest_finish[k])
    if misses[job] <= allowed { surprises |= missed }
    misses[job] += missed.count_ones()
    if misses[job] <= allowed {
      for k in 0..lanes {
        time[k] = if guessed[k] < latest_finish[k] { guessed[k] } else { time[k] }
      }
    }

    finishes[job] = time
  }

  surprises
}
