// Runs the trials on all cores, and counts what happens in them.
import cores
import masks
import ./chains
import ./counts { Counts }
import ./draws { Sampler, drawn }
import ./model { Model }
import ./passes { Lane, Passes, Row, has_lane, lanes }
import ./pilot
import ./plain { Schedule }
import ./questions { Question, count_first }
import ./recount { Recount }
import ./shortcut { Batch, Shortcut, TrialSet, every_trial, has_trial, too_long, width }
import ./tally { Tally, about_arcs, count_lanes, lane_answer }

part proofs/trials

// The largest counts that a float holds exactly, as the margins of error need.
pub type TrialCount = Int where 1 <= it <= 1 << 53

// What every core needs to know about a run.
data Run { model: read Model, sampler: Sampler, shortcut: Shortcut?, check: Bool }

// The sampler and the shortcut were made from the run's model, and from one seed.
spec fn Run.is_sound(self) -> Bool {
  @sampler.estimates == @model.estimates
    and (@shortcut is none or (@shortcut is some(shortcut) and @has_made(shortcut)))
}

spec fn Run.has_made(self, shortcut: Shortcut) -> Bool {
  identical(shortcut.plan, @model.plan)
    and shortcut.estimates == @model.estimates
    and shortcut.seed == @sampler.seed
}

spec fn Run.count(self, question: Question, first: Int, end: Int) -> Int {
  @model.count(@sampler.seed, question, first, end)
}

// These keep the cores evenly busy to the end, and the list of parts short. The result doesn't
// depend on them.
const min_parts = 32
const max_parts = 1 << 16
const usual_part_size = 1 << 18

// The model's longest possible schedule has to fit in a u32. With `check`, each trial is also
// worked out and counted in the plain way, and any difference is a panic, since only a bug can
// cause one.
pub fn simulate(model: Model, seed: u64, trials: TrialCount, check: Bool = false) -> Tally {
  // Every count is what it would be if each trial were worked out by itself, once.
  claim result.jobs.size == model.estimates.size
  claim every question: Question {
    result.count(question) == model.count(seed, question, 0, trials)
  }

  // So no trial is lost or counted twice.
  claim result.on_time + result.late == trials by { model.is_on_time_or_late(seed, trials) }

  sampler = Sampler.new(model.estimates, seed)

  // A longer pilot run chooses better, but it runs on one core.
  is_drawn = pilot.choose(model.plan, model.estimates, sampler, trials.isqrt())

  // allow(slow-guard): the drawn jobs are checked once in a run.
  shortcut = is_drawn.map(jobs => Shortcut.new(model.plan, model.estimates, jobs, seed))
  Run { model, sampler, shortcut, check }.tally(trials)
}

// The sum of the parts that are done.
type Total { tally: Tally, recount: Recount, parts: ProofOnly<List<Tally>> }
  claim every question: Question {
    @tally.count(question) == @parts.sum(part => part.count(question))
  }

fn Total.add(edit self, part: Tally, recount: Recount) {
  claim identical(@parts, old @parts + [part]) and @tally.jobs.size == part.jobs.size

  @tally.add_tally(part)
  @recount.merge(recount)
  @parts = proof_only(@parts + [part])
}

// Adds the parts in order, since a proof can't follow a fold that takes them as they finish.
fn Run.tally(self, trials: TrialCount) -> Tally {
  proved require @is_sound()
  claim result.jobs.size == @model.estimates.size
  claim every question: Question { result.count(question) == @count(question, 0, trials) }

  parts = divide(trials)
  total = cores.fold(
    parts,
    :in_order,
    Total {
      tally: Tally.new(@model.estimates.size),
      recount: Recount.new(),
      parts: proof_only([]),
    },
    part => @tally_part(part.first, part.end),
    (edit total, take done) => total.add(done.0, done.1),
  )

  if @check and not total.recount.confirms(total.tally, trials) {
    panic("the counts differ from the plain version's")
  }

  prove every question: Question { total.tally.count(question) == @count(question, 0, trials) } by {
    @parts_add_up(parts, total.parts, question, parts.size)
  }

  take total.tally
}

// The trials `first..end`.
data Part { first: Size, end: Size }

fn divide(trials: TrialCount) -> List<Part> {
  claim are_end_to_end(result) and end_of(result, result.size) == trials

  largest = max(usual_part_size, trials.ceil_div(max_parts))
  size = min(trials.ceil_div(min_parts), largest).round_up(width)
  var parts = List<Part>(), first: Size = 0
  while first < trials {
    end = min(first + size, trials)
    parts.push(Part { first, end })
    first = end
  }

  parts
}

// The recount is empty, unless the run is checked.
fn Run.tally_part(self, first: Size, end: Size) -> (Tally, Recount) {
  proved require @is_sound()
  claim result.0.jobs.size == @model.estimates.size
  claim every question: Question { result.0.count(question) == @count(question, first, end) }

  var tally = Tally.new(@model.estimates.size), queue = Queue.new(@model.estimates.size)
  if @shortcut is some(shortcut) {
    @take_shortcut(shortcut, first, end, edit queue, edit tally)
  } else {
    for trial in first..end {
      invariant every question: Question {
        @taken(queue, tally, question) == @count(question, first, trial)
      }

      queue.add(trial, self, edit tally)
      proof @one_more_trial(first, trial)
    }
  }

  if queue.count > 0 { queue.flush(self, edit tally) }
  (tally, take queue.recount)
}

// Counts the trials that the shortcut is sure of, and queues the rest.
fn Run.take_shortcut(
  self,
  shortcut: Shortcut,
  first: Size,
  end: Size,
  edit queue: Queue,
  edit tally: Tally,
) {
  proved require @is_sound(), @has_made(shortcut)
  claim tally.jobs.size == old tally.jobs.size
  claim every question: Question {
    @taken(queue, tally, question)
      == @taken(old queue, old tally, question) + @count(question, first, end)
  }

  var batch = Batch.new(shortcut)
  var counts = Counts.new(batch.critical.size, @model.deadline, @model.hours)
  var first_trial = first
  while first_trial < end {
    invariant every question: Question {
      @taken(queue, tally, question) + counts.count(about_arcs(question, shortcut.arc_of))
        == @taken(old queue, old tally, question) + @count(question, first, first_trial)
    }

    batch.run(shortcut, first_trial)

    // The last batch may have trials that nobody asked for.
    count = min(end - first_trial, width)
    wanted = every_trial >> (width - count)
    (sure, unsure) = (wanted & ~batch.unsure, wanted & batch.unsure)
    proof @divide_batch(shortcut, batch, counts, first, first_trial, count, sure, unsure)
    counts.add(sure, batch.finish, batch.critical)
    if @check {
      @check_shortcut(shortcut, batch, first_trial, sure, edit queue.recount)
    }

    queue.add_all(first_trial, unsure, self, edit tally)
    first_trial += count
  }

  tally.add_counts(counts, shortcut.arc_of)
}

// Trials that are waiting until there are enough to fill a batch of the full passes.
type Queue {
  trials: [Size; lanes],
  count: Size,
  durations: List<Row>,
  batch: Passes,
  recount: Recount,
}

fn Queue.new(job_count: Size) -> Queue {
  durations = List.filled(job_count, [u32(0); lanes])
  Queue {
    trials: [0; lanes],
    count: 0,
    durations,
    batch: Passes.new(job_count),
    recount: Recount.new(),
  }
}

inline fn Queue.add(edit self, trial: Size, run: Run, edit tally: Tally) {
  proved require run.is_sound()
  claim tally.jobs.size == old tally.jobs.size
  claim every question: Question {
    run.taken(self, tally, question)
      == run.taken(old self, old tally, question) + Int(run.answer(trial, question))
  }

  @trials[@count] = trial
  @count += 1
  proof run.one_more_waiting(@trials, old @trials, old @count)
  if @count == lanes { @flush(run, edit tally) }
}

inline fn Queue.add_all(
  edit self,
  first_trial: Size,
  trials: TrialSet,
  run: Run,
  edit tally: Tally,
) {
  proved require run.is_sound()
  claim tally.jobs.size == old tally.jobs.size
  claim every question: Question {
    run.taken(self, tally, question)
      == run.taken(old self, old tally, question) + run.count_among(first_trial, trials, question)
  }

  var left = trials
  while left != 0 {
    invariant every question: Question {
      run.taken(self, tally, question) + run.count_among(first_trial, left, question)
        == run.taken(old self, old tally, question) + run.count_among(first_trial, trials, question)
    }

    (lane, rest) = (masks.first_set_bit(left), masks.clear_first_set_bit(left))
    @add(first_trial + lane, run, edit tally)
    proof run.one_fewer_among(first_trial, left, rest, lane)
    left = rest
  }
}

fn Queue.flush(edit self, run: Run, edit tally: Tally) {
  proved require run.is_sound()
  claim @count == 0 and tally.jobs.size == old tally.jobs.size
  claim every question: Question {
    tally.count(question) == run.taken(old self, old tally, question)
  }

  run.sampler.draw(@trials, edit @durations)
  @batch.run(run.model.plan, @durations)
  tally.add_batch(run.model, @batch, @count)
  proof run.lanes_are_trials(@batch, @durations, @trials, @count)
  if run.check {
    for lane in 0..@count {
      expected = plain.schedule(run.model.plan, @durations.map(row => row[lane]))
      if not passes_agree(expected, @batch, lane) { differs(@trials[lane]) }
      @recount.add(run.model, @trials[lane], expected)
    }
  }

  @count = 0
}

fn Run.check_shortcut(
  self,
  shortcut: Shortcut,
  batch: Batch,
  first_trial: Size,
  sure: TrialSet,
  edit recount: Recount,
) {
  var durations = List.filled(@model.estimates.size, [u32(0); lanes])
  for first_lane in 0..width by lanes {
    @sampler.draw(draws.trials_from(first_trial + first_lane), edit durations)
    for lane in first_lane..first_lane + lanes {
      if not has_trial(sure, lane) { continue }
      expected = plain.schedule(@model.plan, durations.map(row => row[lane - first_lane]))
      if not shortcut_agrees(expected, shortcut, batch, lane) { differs(first_trial + lane) }
      recount.add(@model, first_trial + lane, expected)
    }
  }
}

fn differs(trial: Size) { panic("trial {trial + 1} differs from the plain version") }

fn shortcut_agrees(expected: Schedule, shortcut: Shortcut, batch: Batch, lane: Size) -> Bool {
  for job, place in shortcut.arc_of {
    is_critical = place is some(arc) and has_trial(batch.critical[arc], lane)
    if is_critical != expected.is_critical(job) { return false }
  }

  batch.finish[lane] == expected.finish
}

fn passes_agree(expected: Schedule, batch: Passes, lane: Lane) -> Bool {
  for job, critical in batch.critical {
    if has_lane(critical, lane) != expected.is_critical(job) { return false }
  }

  batch.finish[lane] == expected.finish
}
