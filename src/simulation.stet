// Runs the trials on all cores, and counts what happens in them.
import cores
import masks
import ./chains
import ./counts { Counts }
import ./draws { Sampler, drawn }
import ./model { Model }
import ./passes { Passes, Row, lanes }
import ./pilot
import ./questions { Question, count_first }
import ./recount { Recount }
import ./run { Run }
import ./shortcut { Batch, Shortcut, TrialSet, every_trial, too_long, width }
import ./tally { Tally, about_arcs, count_lanes, lane_answer }

part proofs/trials

// The largest counts that a float holds exactly, as the margins of error need.
pub type TrialCount = Int where 1 <= it <= 1 << 53

// These keep the cores evenly busy to the end, and the list of parts short. The result doesn't
// depend on them.
const min_parts = 32
const max_parts = 1 << 16
const usual_part_size = 1 << 18

// The model's longest possible schedule has to fit in a u32. With `check`, each trial is also
// worked out and counted in the plain way, and any difference is a panic, since only a bug can
// cause one.
pub fn simulate(model: Model, seed: u64, trials: TrialCount, check: Bool = false) -> Tally {
  // Every count is what it would be if each trial were worked out by itself, once.
  claim result.jobs.size == model.estimates.size
  claim every question: Question {
    result.count(question) == model.count(seed, question, 0, trials)
  }

  // So no trial is lost or counted twice.
  claim result.on_time + result.late == trials by { model.is_on_time_or_late(seed, trials) }

  sampler = Sampler.new(model.estimates, seed)

  // A longer pilot run chooses better, but it runs on one core.
  is_drawn = pilot.choose(model.plan, model.estimates, sampler, trials.isqrt())

  // allow(slow-guard): the drawn jobs are checked once in a run.
  shortcut = is_drawn.map(jobs => Shortcut.new(model.plan, model.estimates, jobs, seed))
  tally_on_all_cores(Run { model, sampler, shortcut, check }, trials)
}

// The sum of the parts that are done.
type Total { tally: Tally, recount: Recount, parts: ProofOnly<List<Tally>> }
  claim every question: Question {
    @tally.count(question) == @parts.sum(part => part.count(question))
  }

fn Total.add(edit self, part: Tally, recount: Recount) {
  claim identical(@parts, old @parts + [part]) and @tally.jobs.size == part.jobs.size

  @tally.add_tally(part)
  @recount.merge(recount)
  @parts = proof_only(@parts + [part])
}

// Adds the parts in order, since a proof can't follow a fold that takes them as they finish.
fn tally_on_all_cores(run: Run, trials: TrialCount) -> Tally {
  proved require run.is_sound()
  claim result.jobs.size == run.model.estimates.size
  claim every question: Question { result.count(question) == run.count(question, 0, trials) }

  parts = divide(trials)
  total = cores.fold(
    parts,
    :in_order,
    Total {
      tally: Tally.new(run.model.estimates.size),
      recount: Recount.new(),
      parts: proof_only([]),
    },
    part => tally_part(run, part.first, part.end),
    (edit total, take done) => total.add(done.0, done.1),
  )

  if run.check and not total.recount.confirms(total.tally, trials) {
    panic("the counts differ from the plain version's")
  }

  prove every question: Question {
    total.tally.count(question) == run.count(question, 0, trials)
  } by {
    parts_add_up(run, parts, total.parts, question, parts.size)
  }

  take total.tally
}

// The trials `first..end`.
data Part { first: Size, end: Size }

fn divide(trials: TrialCount) -> List<Part> {
  claim are_end_to_end(result) and end_of(result, result.size) == trials

  largest = max(usual_part_size, trials.ceil_div(max_parts))
  size = min(trials.ceil_div(min_parts), largest).round_up(width)
  var parts = List<Part>(), first: Size = 0
  while first < trials {
    end = min(first + size, trials)
    parts.push(Part { first, end })
    first = end
  }

  parts
}

// The recount is empty, unless the run is checked.
fn tally_part(run: Run, first: Size, end: Size) -> (Tally, Recount) {
  proved require run.is_sound()
  claim result.0.jobs.size == run.model.estimates.size
  claim every question: Question { result.0.count(question) == run.count(question, first, end) }

  var tally = Tally.new(run.model.estimates.size), queue = Queue.new(run.model.estimates.size)
  if run.shortcut is some(shortcut) {
    take_shortcut(run, shortcut, first, end, edit queue, edit tally)
  } else {
    for trial in first..end {
      invariant every question: Question {
        taken(run, queue, tally, question) == run.count(question, first, trial)
      }

      queue.add(trial, run, edit tally)
      proof run.one_more_trial(first, trial)
    }
  }

  if queue.count > 0 { queue.flush(run, edit tally) }
  (tally, take queue.recount)
}

// Counts the trials that the shortcut is sure of, and queues the rest.
fn take_shortcut(
  run: Run,
  shortcut: Shortcut,
  first: Size,
  end: Size,
  edit queue: Queue,
  edit tally: Tally,
) {
  proved require run.is_sound(), run.has_made(shortcut)
  claim tally.jobs.size == old tally.jobs.size
  claim every question: Question {
    taken(run, queue, tally, question)
      == taken(run, old queue, old tally, question) + run.count(question, first, end)
  }

  var batch = Batch.new(shortcut)
  var counts = Counts.new(batch.critical.size, run.model.deadline, run.model.hours)
  var first_trial = first
  while first_trial < end {
    invariant every question: Question {
      taken(run, queue, tally, question) + counts.count(about_arcs(question, shortcut.arc_of))
        == taken(run, old queue, old tally, question) + run.count(question, first, first_trial)
    }

    batch.run(shortcut, first_trial)

    // The last batch may have trials that nobody asked for.
    count = min(end - first_trial, width)
    wanted = every_trial >> (width - count)
    (sure, unsure) = (wanted & ~batch.unsure, wanted & batch.unsure)
    proof divide_batch(run, shortcut, batch, counts, first, first_trial, count, sure, unsure)
    counts.add(sure, batch.finish, batch.critical)
    if run.check {
      queue.recount.check_shortcut(run, shortcut, batch, first_trial, sure)
    }

    queue.add_all(first_trial, unsure, run, edit tally)
    first_trial += count
  }

  tally.add_counts(counts, shortcut.arc_of)
}

// Trials that are waiting until there are enough to fill a batch of the full passes.
type Queue {
  trials: [Size; lanes],
  count: Size,
  durations: List<Row>,
  batch: Passes,
  recount: Recount,
}

fn Queue.new(job_count: Size) -> Queue {
  durations = List.filled(job_count, [u32(0); lanes])
  Queue {
    trials: [0; lanes],
    count: 0,
    durations,
    batch: Passes.new(job_count),
    recount: Recount.new(),
  }
}

inline fn Queue.add(edit self, trial: Size, run: Run, edit tally: Tally) {
  proved require run.is_sound()
  claim tally.jobs.size == old tally.jobs.size
  claim every question: Question {
    taken(run, self, tally, question)
      == taken(run, old self, old tally, question) + Int(run.answer(trial, question))
  }

  @trials[@count] = trial
  @count += 1
  proof one_more_waiting(run, @trials, old @trials, old @count)
  if @count == lanes { @flush(run, edit tally) }
}

inline fn Queue.add_all(
  edit self,
  first_trial: Size,
  trials: TrialSet,
  run: Run,
  edit tally: Tally,
) {
  proved require run.is_sound()
  claim tally.jobs.size == old tally.jobs.size
  claim every question: Question {
    taken(run, self, tally, question)
      == taken(run, old self, old tally, question) + run.count_among(first_trial, trials, question)
  }

  var left = trials
  while left != 0 {
    invariant every question: Question {
      taken(run, self, tally, question) + run.count_among(first_trial, left, question)
        == taken(run, old self, old tally, question)
          + run.count_among(first_trial, trials, question)
    }

    (lane, rest) = (masks.first_set_bit(left), masks.clear_first_set_bit(left))
    @add(first_trial + lane, run, edit tally)
    proof run.one_fewer_among(first_trial, left, rest, lane)
    left = rest
  }
}

fn Queue.flush(edit self, run: Run, edit tally: Tally) {
  proved require run.is_sound()
  claim @count == 0 and tally.jobs.size == old tally.jobs.size
  claim every question: Question {
    tally.count(question) == taken(run, old self, old tally, question)
  }

  run.sampler.draw(@trials, edit @durations)
  @batch.run(run.model.plan, @durations)
  tally.add_batch(run.model, @batch, @count)
  proof lanes_are_trials(run, @batch, @durations, @trials, @count)
  if run.check {
    @recount.check_passes(run.model, @trials[..@count], @durations, @batch)
  }

  @count = 0
}
