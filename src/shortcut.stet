// A quicker way to the same finish and critical jobs as the full passes, for nearly every trial.
//
// Most jobs are hardly ever critical, so the shortcut doesn't draw them, and guesses that they take
// their longest. If no guessed job is critical even so, then shortening them to what they'd really
// take changes neither the finish nor the critical paths. Otherwise the shortcut is *unsure* of the
// trial, and leaves it to the full passes. It counts minutes in 16 bits, of which a vector holds
// twice as many, and is also unsure of a trial that runs out of those.
import masks
import ./draws { Estimate, Triangle }
import ./generators { Generators }
import ./network { Network }
import ./plan { Plan }

// The generators for 64 trials take half of AVX-512's registers.
pub const width = 64

// A number of minutes for each trial in a batch.
pub type Minutes = [u16; width]

// Stands for this many minutes or more. Sums saturate, so it carries through to the finish.
pub const too_long = u16.max_value()

// Bit k stands for the trial in lane k.
pub type TrialSet = u64

pub fn has_trial(set: TrialSet, lane: Size) -> Bool { ((set >> lane) & 1) == 1 }

// A job to draw, which comes `steps` jobs after the last one in the file.
data Draw { steps: u32, arc: u32, triangle: Triangle }

data Link { from: u32, to: u32, guessed_minutes: u16, is_guess: Bool }

pub type Shortcut {
  seed: u64,
  draws: List<Draw>,
  arcs: List<Link>,
  event_count: Size,
  // Which arc each job is on, if it's drawn. It's critical when that arc is.
  pub readonly arc_of: List<u32?>,
}

// Which jobs are drawn changes only the speed, and how many trials the shortcut is unsure of.
pub fn Shortcut.new(plan: Plan, estimates: [Estimate], is_drawn: [Bool], seed: u64) -> Shortcut {
  require estimates.size == plan.job_count(), is_drawn.size == plan.job_count()
  require every job, estimate in estimates { estimate.is_narrow() or not is_drawn[job] }

  network = Network.new(plan, estimates, is_drawn)
  var draws = List<Draw>(), last_job = 0
  for job, place in network.arc_of {
    arc = place else continue
    draws.push(Draw { steps: u32(job - last_job), arc, triangle: estimates[job].triangle() })
    last_job = job
  }

  arcs = network.arcs.map(arc => Link {
    from: arc.from,
    to: arc.to,
    guessed_minutes: u16.of(arc.guessed_minutes else 0) else too_long,
    is_guess: arc.guessed_minutes is not none,
  })

  Shortcut { seed, draws, arcs, event_count: network.event_count, arc_of: network.arc_of }
}

// Holds the results for one batch, and is reused for the next.
pub type Batch {
  // The trials for which `finish` and `critical` may be wrong.
  pub readonly unsure: TrialSet = 0,
  pub readonly finish: Minutes = [0; width],
  // For each arc, the trials in which it's on the critical path.
  pub readonly critical: List<TrialSet>,
  // Each arc's length, until the forward pass replaces that with when it arrives.
  arrivals: List<Minutes>,
  // For each event, when it happens, and the trials in which it's on the critical path.
  times: List<Minutes>,
  critical_events: List<TrialSet>,
}

pub fn Batch.new(shortcut: Shortcut) -> Batch {
  Batch {
    critical: List.filled(shortcut.arcs.size, TrialSet(0)),
    arrivals: List.filled(shortcut.arcs.size, [u16(0); width]),
    times: List.filled(shortcut.event_count, [u16(0); width]),
    critical_events: List.filled(shortcut.event_count, TrialSet(0)),
  }
}

// Works out the trials that begin with `first_trial`.
pub fn Batch.run(edit self, shortcut: Shortcut, first_trial: Size) {
  draw(shortcut, first_trial, edit @arrivals)
  @finish = forward(shortcut.arcs, edit @arrivals, edit @times)
  @unsure = backward(shortcut.arcs, @arrivals, @times, edit @critical_events, edit @critical)
}

simd fn draw(shortcut: Shortcut, first_trial: Size, edit lengths: [Minutes]) {
  require lengths.size == shortcut.arcs.size

  for at, arc in shortcut.arcs { lengths[at] = [arc.guessed_minutes; width] }

  var generators = Generators.new(shortcut.seed, draws.trials_from<width>(first_trial))
  for job in shortcut.draws {
    generators.advance(job.steps)
    bits = generators.bits()
    var scaled = [u32(0); width], length = lengths[job.arc]
    for k in 0..width { scaled[k] = job.triangle.scaled_duration(bits[k]) }
    for k in 0..width { length[k] = length[k].saturating_add(u16(scaled[k] >> 16)) }
    lengths[job.arc] = length
  }
}

// Changes each arc's length to its arrival, sets each event's time, and returns the last of those.
simd fn forward(arcs: [Link], edit arrivals: [Minutes], edit times: [Minutes]) -> Minutes {
  require arrivals.size == arcs.size

  var time = [u16(0); width], event: u32 = 0
  for at, arc in arcs {
    if arc.to != event {
      times[event] = time
      (time, event) = ([0; width], arc.to)
    }

    var arrival = arrivals[at]
    start = times[arc.from]
    for k in 0..width { arrival[k] = arrival[k].saturating_add(start[k]) }
    for k in 0..width { time[k] = max(time[k], arrival[k]) }
    arrivals[at] = arrival
  }

  times[event] = time
  time
}

// An arc is critical if it's the last to arrive at a critical event, and then so is the event that
// it comes from. Returns the trials that the shortcut is unsure of.
simd fn backward(
  arcs: [Link],
  arrivals: [Minutes],
  times: [Minutes],
  edit critical_events: [TrialSet],
  edit critical: [TrialSet],
) -> TrialSet {
  require arrivals.size == arcs.size, critical.size == arcs.size
  require critical_events.size == times.size

  critical_events.fill(0)
  critical_events[times.size - 1] = ~TrialSet(0)
  finish = times[times.size - 1]
  var unsure = masks.bitmask_x64(k => finish[k] == too_long)
  for at, arc in reverse arcs {
    (arrival, time) = (arrivals[at], times[arc.to])
    trials = critical_events[arc.to] & masks.bitmask_x64(k => arrival[k] == time[k])
    critical[at] = trials
    critical_events[arc.from] |= trials
    if arc.is_guess { unsure |= trials }
  }

  unsure
}
