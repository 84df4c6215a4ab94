// A quicker way to the same finish and critical jobs as the full passes, for nearly every trial.
//
// Most jobs are hardly ever critical, so the shortcut doesn't draw them, and guesses that they take
// their longest. If no guessed job is critical even so, then shortening them to what they'd really
// take changes neither the finish nor the critical paths. Otherwise the shortcut is *unsure* of the
// trial, and leaves it to the full passes. It counts minutes in 16 bits, of which a vector holds
// twice as many, and is also unsure of a trial that runs out of those.
import masks
import ./draws { Estimate, Triangle, drawn }
import ./generators { Generators, first_state }
import ./network { Network, is_on }
import ./plan { Plan }

import ./spans { Marking, Span }

part proofs/shortcut_draws, proofs/shortcut_passes, proofs/shortcut_trials

// The generators for 64 trials take half of AVX-512's registers.
pub const width = 64

// A number of minutes for each trial in a batch.
pub type Minutes = [u16; width]

// Stands for this many minutes or more. Sums saturate, so it carries through to the finish.
pub const lane_limit = u16.max_value()

// Bit k stands for the trial in lane k.
pub type TrialSet = u64

pub const every_trial = ~TrialSet(0)

pub fn has_trial(set: TrialSet, lane: Size) -> Bool { ((set >> lane) & 1) == 1 }

// A job to draw, which comes `steps` jobs after the last one in the file. Its duration is added to
// row `onto` of the lengths, and the sum is stored as its arc's length.
data Draw { steps: u32, onto: u32, arc: u32, triangle: Triangle, job: ProofOnly<Size> }

pub type Shortcut {
  pub readonly seed: u64,
  draws: List<Draw>,
  // What each row of lengths starts as. After a row for each arc, there's one for each number of
  // guessed minutes that an arc's first draw is added to. So no row needs resetting between
  // batches.
  guessed_minutes: List<u16>,
  // The event that each arc comes from. Those that lead to event e are `ends[e - 1]..ends[e]`.
  sources: List<u32>,
  ends: List<u32>,
  // For each arc, every trial if it has a guess, and otherwise none.
  guesses: List<TrialSet>,
  // Which arc each job is on, if it's drawn. It's critical when that arc is.
  pub readonly arc_of: List<u32?>,
  // What it was made from.
  pub readonly plan: ProofOnly<Plan>,
  pub readonly estimates: ProofOnly<List<Estimate>>,
  is_drawn: ProofOnly<List<Bool>>,
  network: ProofOnly<Network>,
}
  claim @arc_of == @network.arc_of
    and @arc_of.size == @estimates.size
    and @sources.size == @network.arcs.size
  claim @network.stands_for(@plan, @estimates, @is_drawn) and @estimates.size == @plan.order.size
  claim has_arcs(@sources, @ends, @network) and has_guesses(@guesses, @network)
  claim has_guessed_minutes(@guessed_minutes, @network)
  claim are_draws(@draws, @arc_of, @estimates, @guessed_minutes, @sources.size, @arc_of.size)

// Which jobs are drawn changes only the speed, and how many trials the shortcut is unsure of.
pub fn Shortcut.new(plan: Plan, estimates: [Estimate], is_drawn: [Bool], seed: u64) -> Shortcut {
  require estimates.size == plan.job_count(), is_drawn.size == plan.job_count()
  require every job, estimate in estimates { estimate.is_narrow() or not is_drawn[job] }
  claim identical(result.plan, plan) and result.estimates == estimates and result.seed == seed

  network = Network.new(plan, estimates, is_drawn)
  spec whole = network
  var guessed_minutes = network.arcs.map(arc => u16.of(arc.guessed_minutes else 0) else lane_limit)
  var draws = List<Draw>(), last_job = 0
  var is_begun = List.filled(network.arcs.size, false), constant_rows = Map<u16, u32>()
  for job, place in network.arc_of {
    // Each job so far has a draw if it's on an arc, which adds onto the right row.
    invariant are_draws(draws, network.arc_of, estimates, guessed_minutes, network.arcs.size, job)
    invariant last_job == job_before(draws, draws.size)
    invariant every at, begun in is_begun { begun == has_draw(network.arc_of, at, job) }
    invariant every minutes, row in constant_rows {
      network.arcs.size <= row < guessed_minutes.size and guessed_minutes[row] == minutes
    }

    spec (draws_before, rows_before) = (draws, guessed_minutes)
    arc = place else continue

    var onto = arc
    if not replace(edit is_begun[arc], true) {
      minutes = guessed_minutes[arc]
      onto = constant_rows.get_or_insert(minutes, u32(guessed_minutes.size))
      if onto == guessed_minutes.size { guessed_minutes.push(minutes) }
    }

    triangle = estimates[job].triangle()
    draws.push(Draw { steps: u32(job - last_job), onto, arc, triangle, job: proof_only(job) })
    proof draw_job(
      draws, draws_before, network.arc_of, estimates, guessed_minutes, rows_before,
      network.arcs.size,
    )
    last_job = job
  }

  Shortcut {
    seed,
    draws,
    guessed_minutes,
    sources: network.arcs.map(arc => arc.from),
    ends: network.ends,
    guesses: network.arcs.map(arc => if arc.guessed_minutes is none { 0 } else { every_trial }),
    arc_of: network.arc_of,
    plan: proof_only(plan),
    estimates: proof_only(estimates),
    is_drawn: proof_only(is_drawn),
    network: proof_only(whole),
  }
}

// Holds the results for one batch, and is reused for the next.
pub type Batch {
  // The trials for which `finish` and `critical` may be wrong.
  pub readonly unsure: TrialSet = 0,
  pub readonly finish: Minutes = [0; width],
  // For each arc, the trials in which it's on the critical path.
  pub readonly critical: List<TrialSet>,
  lengths: List<Minutes>,
  // For each event, when it happens, and the trials in which it's on the critical path.
  times: List<Minutes>,
  critical_events: List<TrialSet>,
}

pub spec fn Batch.is_for(self, shortcut: Shortcut) -> Bool {
  opaque
  keeps_constants(@lengths, shortcut) and @times.size > 0 and is_constant(@times[0], 0)
}

pub fn Batch.new(shortcut: Shortcut) -> Batch {
  claim result.is_for(shortcut)

  Batch {
    critical: List.filled(shortcut.sources.size, TrialSet(0)),
    lengths: shortcut.guessed_minutes.map(minutes => [minutes; width]),
    times: List.filled(shortcut.ends.size, [u16(0); width]),
    critical_events: List.filled(shortcut.ends.size, TrialSet(0)),
  }
}

// Works out the trials that begin with `first_trial`.
pub fn Batch.run(edit self, shortcut: Shortcut, first_trial: Size) {
  proved require @is_for(shortcut)
  claim @is_for(shortcut)
  claim every lane in 0..width {
    if not has_bit(@unsure, lane) { shortcut.is_right(@finish, @critical, first_trial, lane) }
  } by {
    shortcut.sure_trial_is_right(@critical_events, @critical, @finish, first_trial, lane)
  }

  draw(shortcut, first_trial, edit @lengths)
  lengths = @lengths[..shortcut.sources.size]
  trials: ProofOnly<Trials> = proof_only(shortcut.trials(first_trial))
  proof shortcut.lengths_are_drawn(lengths, first_trial)
  forward(shortcut.sources, shortcut.ends, lengths, edit @times, trials)
  @finish = @times[@times.size - 1]
  backward(
    shortcut.sources,
    shortcut.ends,
    lengths,
    @times,
    edit @critical_events,
    edit @critical,
    trials,
  )
  @unsure = unsure_trials(shortcut.guesses, @critical, @finish)
}

// The lane has the finish and the critical jobs of its trial, with every job drawn.
pub spec fn Shortcut.is_right(
  self,
  finish: Minutes,
  critical: [TrialSet],
  first_trial: Int,
  lane: Int,
) -> Bool {
  opaque
  durations = drawn(@estimates, @seed, first_trial + lane)
  0 <= lane < width
    and finish[lane] < lane_limit
    and finish[lane] == chains.finish_of(@plan, durations)
    and every job, place in @arc_of {
      (place is some(arc) and has_arc(critical, arc, lane))
        == chains.is_critical(@plan, durations, job)
    }
}

pub spec fn has_arc(critical: [TrialSet], arc: Int, lane: Int) -> Bool {
  0 <= arc < critical.size and has_bit(critical[arc], lane)
}

simd fn draw(shortcut: Shortcut, first_trial: Size, edit lengths: [Minutes]) {
  require first_trial <= 1 << 53
  proved require keeps_constants(lengths, shortcut)
  claim keeps_constants(lengths, shortcut)
  claim every arc in 0..shortcut.sources.size {
    shortcut.is_length(lengths[arc], first_trial, arc, shortcut.arc_of.size)
  } by {
    shortcut.all_drawn(lengths, first_trial, arc)
  }

  // This order is the one that `interleave_high_halves` undoes.
  var trials = [Size(0); width]
  for k in 0..width { trials[k] = first_trial + 2 * (k % half) + k / half }

  var generators = Generators.new(shortcut.seed, trials)
  for at, job in shortcut.draws {
    invariant every k in 0..width {
      generators.lane(k)
        == first_state(shortcut.seed, trials[k]).after(job_before(shortcut.draws, at))
    }

    invariant keeps_constants(lengths, shortcut)
    invariant shortcut.has_drawn(lengths, first_trial, next_job(shortcut.draws, at))

    proof shortcut.draw_is_valid(at)
    generators.advance(job.steps)
    prove every k in 0..width {
      generators.lane(k) == first_state(shortcut.seed, trials[k]).after(job.job)
    } by {
      first_state(shortcut.seed, trials[k]).steps_add_up(job_before(shortcut.draws, at), job.steps)
    }

    bits = generators.bits()
    var scaled = [u32(0); width]
    for k in 0..width { scaled[k] = job.triangle.scaled_duration(bits[k]) }
    prove every k in 0..width {
      scaled[k] >> 16 == drawn(shortcut.estimates, shortcut.seed, trials[k])[job.job]
    } by {
      unfold draws.bits_for(shortcut.seed, trials[k], job.job)
      draws.both_forms_agree(shortcut.estimates[job.job], bits[k])
    }

    minutes = interleave_high_halves(scaled)
    prove every k in 0..width {
      minutes[k] == drawn(shortcut.estimates, shortcut.seed, first_trial + k)[job.job]
    } by {
      prove trials[k / 2 + half * (k % 2)] == first_trial + k
    }

    spec before = lengths
    lengths[job.arc] = plus(lengths[job.onto], minutes)
    proof shortcut.draw_one_more(lengths, before, minutes, first_trial, at)
  }
}

const half = width / 2

// Takes the even lanes from the first half of the words, and the odd lanes from the second. That
// needs only a shift and a mask, where keeping them in order would need a slow shuffle.
inline fn interleave_high_halves(words: [u32; width]) -> Minutes {
  claim every k in 0..width { result[k] == words[k / 2 + half * (k % 2)] >> 16 }

  var pairs = [u32(0); half], minutes = [u16(0); width]
  for k in 0..half {
    pairs[k] = (words[k] >> 16) | (words[half + k] & 0xffff_0000)
  }

  for k in 0..half {
    (minutes[2 * k], minutes[2 * k + 1]) = (u16.wrap(pairs[k]), u16(pairs[k] >> 16))
  }

  minutes
}

inline fn plus(a: Minutes, b: Minutes) -> Minutes {
  claim every k in 0..width { result[k] == capped(a[k] + b[k]) }

  var sum = [u16(0); width]
  for k in 0..width { sum[k] = a[k].saturating_add(b[k]) }
  sum
}

// Sets each event's time to when the last of its arcs arrives.
simd fn forward(
  sources: [u32],
  ends: [u32],
  lengths: [Minutes],
  edit times: [Minutes],
  trials: ProofOnly<Trials>,
) {
  require lengths.size == sources.size, times.size == ends.size
  proved require has_arcs(sources, ends, trials.network), trials.have_lengths(lengths)
  proved require is_constant(times[0], 0)
  claim is_constant(times[0], 0)
  claim every event, time in times { trials.happen_at(time, event) }

  proof trials.start_at_zero(times[0])
  for event in 1..ends.size {
    invariant every earlier in 0..event { trials.happen_at(times[earlier], earlier) }

    first = Int(ends[event - 1])
    var time = plus(times[sources[first]], lengths[first])
    proof trials.arrive_by_adding(time, times[sources[first]], lengths, first)
    proof trials.first_arrives_last(time, first)
    for arc in first + 1..ends[event] {
      // Each lane has the last arrival so far, or `lane_limit`.
      invariant trials.last_arrive_at(time, first, arc)

      other = plus(times[sources[arc]], lengths[arc])
      proof trials.arrive_by_adding(other, times[sources[arc]], lengths, arc)
      for k in 0..width { time[k] = max(time[k], other[k]) }
    }

    proof trials.happen_with_last(time, event)
    times[event] = time
  }
}

// An arc is critical if it's the last to arrive at a critical event, and then so is the event that
// it comes from.
simd fn backward(
  sources: [u32],
  ends: [u32],
  lengths: [Minutes],
  times: [Minutes],
  edit critical_events: [TrialSet],
  edit critical: [TrialSet],
  trials: ProofOnly<Trials>,
) {
  require lengths.size == sources.size, critical.size == sources.size
  require times.size == ends.size, critical_events.size == ends.size
  proved require has_arcs(sources, ends, trials.network), trials.have_lengths(lengths)
  proved require every event, time in times { trials.happen_at(time, event) }
  claim trials.are_traced_back_to(critical_events, critical, 1)

  critical_events.fill(0)
  critical_events[ends.size - 1] = every_trial
  proof trials.trace_none(critical_events, critical)
  for event in reverse 1..ends.size {
    // Arcs only come from earlier events, so the later ones are settled.
    invariant trials.are_traced_back_to(critical_events, critical, event)

    proof trials.network.arcs_into(event)
    (first, end, through_event) = (Int(ends[event - 1]), Int(ends[event]), critical_events[event])
    spec (events_before, arcs_before) = (critical_events, critical)
    proof trials.begin_event(critical_events, critical, event)
    if end == first + 1 {
      critical[first] = through_event
      critical_events[sources[first]] |= through_event
      proof trials.only_arc_is_last(first)
      proof trials.trace_one_more(
        critical_events, critical, events_before, arcs_before, event, first,
      )
      proof trials.end_event(critical_events, critical, event)
      continue
    }

    time = times[event]
    for arc in first..end {
      invariant trials.are_traced_into(critical_events, critical, event, arc)
      invariant critical_events[event] == through_event

      arrives = plus(times[sources[arc]], lengths[arc])
      proof trials.arrive_by_adding(arrives, times[sources[arc]], lengths, arc)
      last = masks.bitmask_x64(k => arrives[k] == time[k])
      proof trials.are_last_if_equal(last, arrives, time, arc)
      critical[arc] = through_event & last
      critical_events[sources[arc]] |= through_event & last
    }

    proof trials.end_event(critical_events, critical, event)
  }
}

simd fn unsure_trials(guesses: [TrialSet], critical: [TrialSet], finish: Minutes) -> TrialSet {
  require critical.size == guesses.size
  claim every k in 0..width {
    has_bit(result, k) or is_sure(guesses, critical, finish, k, critical.size)
  }

  var unsure = masks.bitmask_x64(k => finish[k] == lane_limit)
  for arc, trials in critical { unsure |= trials & guesses[arc] }

  unsure
}
