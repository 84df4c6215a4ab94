// Runs the trials on all cores, and counts what happens in them.
import cores
import masks
import ./chains
import ./counts { Counts, count_at }
import ./draws { Sampler, drawn }
import ./model { Model }
import ./passes { Lane, LaneSet, Passes, Row, has_lane, lanes }
import ./pilot
import ./plain { Schedule }
import ./questions { Day, Question }
import ./recount { Recount }
import ./shortcut { Batch, Shortcut, TrialSet, every_trial, has_trial, too_long, width }

part proofs/tally, proofs/trials

// The largest counts that a float holds exactly, as the margins of error need.
pub type TrialCount = Int where 1 <= it <= 1 << 53

// In how many trials a job was on the critical path.
pub data Criticality { when_late: Size = 0, when_on_time: Size = 0 }

pub data Tally {
  on_time: Size = 0,
  late: Size = 0,
  // How many trials finished on each working day.
  finishes: Map<Int, Int> = Map(),
  jobs: List<Criticality>,
}

// What the tally has for that count.
pub spec fn Tally.count(self, question: Question) -> Int {
  match question {
    :on_time => @on_time
    :late => @late
    :finished_on(day) => on_day(@finishes, day)
    :critical_when_late(job) => if 0 <= job < @jobs.size { @jobs[job].when_late } else { 0 }
    :critical_when_on_time(job) => if 0 <= job < @jobs.size { @jobs[job].when_on_time } else { 0 }
  }
}

pub fn Tally.trials(self) -> Size { @on_time + @late }

// How many trials were done by the end of this working day.
pub fn Tally.finished_by(self, day: Int) -> Size {
  var total = 0
  for finish_day, count in @finishes {
    if finish_day <= day { total += count }
  }

  total
}

// The first working day by whose end at least this percentage of the trials were done.
pub fn Tally.day_reaching(self, percent: Int) -> Size {
  require 1 <= percent <= 100, @trials() > 0

  var done = 0
  for day in @finishes.keys().sorted() {
    done += @finishes[day]
    if done * 100 >= percent * @trials() { return day }
  }

  panic("every trial finishes on some day")
}

// What every core needs to know about a run.
data Run { model: read Model, sampler: Sampler, shortcut: Shortcut?, check: Bool }

// The sampler and the shortcut were made from the run's model, and from one seed.
spec fn Run.is_sound(self) -> Bool {
  @sampler.estimates == @model.estimates
    and (@shortcut is none or (@shortcut is some(shortcut) and @has_made(shortcut)))
}

spec fn Run.has_made(self, shortcut: Shortcut) -> Bool {
  identical(shortcut.plan, @model.plan)
    and shortcut.estimates == @model.estimates
    and shortcut.seed == @sampler.seed
}

spec fn Run.count(self, question: Question, first: Int, end: Int) -> Int {
  @model.count(@sampler.seed, question, first, end)
}

// These keep the cores evenly busy to the end, and the list of parts short. The result doesn't
// depend on them.
const min_parts = 32
const max_parts = 1 << 16
const usual_part_size = 1 << 18

// The model's longest possible schedule has to fit in a u32. With `check`, each trial is also
// worked out and counted in the plain way, and any difference is a panic, since only a bug can
// cause one.
pub fn simulate(model: Model, seed: u64, trials: TrialCount, check: Bool = false) -> Tally {
  // Every count is what it would be if each trial were worked out by itself, once.
  claim result.jobs.size == model.estimates.size
  claim every question: Question {
    result.count(question) == model.count(seed, question, 0, trials)
  }

  // So no trial is lost or counted twice.
  claim result.on_time + result.late == trials by { model.is_on_time_or_late(seed, trials) }

  sampler = Sampler.new(model.estimates, seed)

  // A longer pilot run chooses better, but it runs on one core.
  is_drawn = pilot.choose(model.plan, model.estimates, sampler, trials.isqrt())

  // allow(slow-guard): the drawn jobs are checked once in a run.
  shortcut = is_drawn.map(jobs => Shortcut.new(model.plan, model.estimates, jobs, seed))
  Run { model, sampler, shortcut, check }.tally(trials)
}

// The sum of the parts that are done.
type Total { tally: Tally, recount: Recount, parts: ProofOnly<List<Tally>> }
  claim every question: Question {
    @tally.count(question) == @parts.sum(part => part.count(question))
  }

fn Total.add(edit self, part: Tally, recount: Recount) {
  claim identical(@parts, old @parts + [part]) and @tally.jobs.size == part.jobs.size

  @tally.add_tally(part)
  @recount.merge(recount)
  @parts = proof_only(@parts + [part])
}

// Adds the parts in order, since a proof can't follow a fold that takes them as they finish.
fn Run.tally(self, trials: TrialCount) -> Tally {
  proved require @is_sound()
  claim result.jobs.size == @model.estimates.size
  claim every question: Question { result.count(question) == @count(question, 0, trials) }

  parts = divide(trials)
  total = cores.fold(
    parts,
    :in_order,
    Total {
      tally: Tally.new(@model.estimates.size),
      recount: Recount.new(),
      parts: proof_only([]),
    },
    part => @tally_part(part.first, part.end),
    (edit total, take done) => total.add(done.0, done.1),
  )

  if @check and not total.recount.confirms(total.tally, trials) {
    panic("the counts differ from the plain version's")
  }

  prove every question: Question { total.tally.count(question) == @count(question, 0, trials) } by {
    @parts_add_up(parts, total.parts, question, parts.size)
  }

  take total.tally
}

// The trials `first..end`.
data Part { first: Size, end: Size }

fn divide(trials: TrialCount) -> List<Part> {
  claim are_end_to_end(result) and end_of(result, result.size) == trials

  largest = max(usual_part_size, trials.ceil_div(max_parts))
  size = min(trials.ceil_div(min_parts), largest).round_up(width)
  var parts = List<Part>(), first: Size = 0
  while first < trials {
    end = min(first + size, trials)
    parts.push(Part { first, end })
    first = end
  }

  parts
}

// The recount is empty, unless the run is checked.
fn Run.tally_part(self, first: Size, end: Size) -> (Tally, Recount) {
  proved require @is_sound()
  claim result.0.jobs.size == @model.estimates.size
  claim every question: Question { result.0.count(question) == @count(question, first, end) }

  var tally = Tally.new(@model.estimates.size), queue = Queue.new(@model.estimates.size)
  if @shortcut is some(shortcut) {
    @take_shortcut(shortcut, first, end, edit queue, edit tally)
  } else {
    for trial in first..end {
      invariant every question: Question {
        @taken(queue, tally, question) == @count(question, first, trial)
      }

      queue.add(trial, self, edit tally)
      proof @one_more_trial(first, trial)
    }
  }

  if queue.count > 0 { queue.flush(self, edit tally) }
  (tally, take queue.recount)
}

// Counts the trials that the shortcut is sure of, and queues the rest.
fn Run.take_shortcut(
  self,
  shortcut: Shortcut,
  first: Size,
  end: Size,
  edit queue: Queue,
  edit tally: Tally,
) {
  proved require @is_sound(), @has_made(shortcut)
  claim tally.jobs.size == old tally.jobs.size
  claim every question: Question {
    @taken(queue, tally, question)
      == @taken(old queue, old tally, question) + @count(question, first, end)
  }

  var batch = Batch.new(shortcut)
  var counts = Counts.new(batch.critical.size, @model.deadline, @model.hours)
  var first_trial = first
  while first_trial < end {
    invariant every question: Question {
      @taken(queue, tally, question) + counts.count(about_arcs(question, shortcut.arc_of))
        == @taken(old queue, old tally, question) + @count(question, first, first_trial)
    }

    batch.run(shortcut, first_trial)

    // The last batch may have trials that nobody asked for.
    count = min(end - first_trial, width)
    wanted = every_trial >> (width - count)
    (sure, unsure) = (wanted & ~batch.unsure, wanted & batch.unsure)
    proof @divide_batch(shortcut, batch, counts, first, first_trial, count, sure, unsure)
    counts.add(sure, batch.finish, batch.critical)
    if @check {
      @check_shortcut(shortcut, batch, first_trial, sure, edit queue.recount)
    }

    queue.add_all(first_trial, unsure, self, edit tally)
    first_trial += count
  }

  tally.add_counts(counts, shortcut.arc_of)
}

// Trials that are waiting until there are enough to fill a batch of the full passes.
type Queue {
  trials: [Size; lanes],
  count: Size,
  durations: List<Row>,
  batch: Passes,
  recount: Recount,
}

fn Queue.new(job_count: Size) -> Queue {
  durations = List.filled(job_count, [u32(0); lanes])
  Queue {
    trials: [0; lanes],
    count: 0,
    durations,
    batch: Passes.new(job_count),
    recount: Recount.new(),
  }
}

inline fn Queue.add(edit self, trial: Size, run: Run, edit tally: Tally) {
  proved require run.is_sound()
  claim tally.jobs.size == old tally.jobs.size
  claim every question: Question {
    run.taken(self, tally, question)
      == run.taken(old self, old tally, question) + Int(run.answer(trial, question))
  }

  @trials[@count] = trial
  @count += 1
  proof run.one_more_waiting(@trials, old @trials, old @count)
  if @count == lanes { @flush(run, edit tally) }
}

inline fn Queue.add_all(
  edit self,
  first_trial: Size,
  trials: TrialSet,
  run: Run,
  edit tally: Tally,
) {
  proved require run.is_sound()
  claim tally.jobs.size == old tally.jobs.size
  claim every question: Question {
    run.taken(self, tally, question)
      == run.taken(old self, old tally, question) + run.count_among(first_trial, trials, question)
  }

  var left = trials
  while left != 0 {
    invariant every question: Question {
      run.taken(self, tally, question) + run.count_among(first_trial, left, question)
        == run.taken(old self, old tally, question) + run.count_among(first_trial, trials, question)
    }

    (lane, rest) = (masks.first_set_bit(left), masks.clear_first_set_bit(left))
    @add(first_trial + lane, run, edit tally)
    proof run.one_fewer_among(first_trial, left, rest, lane)
    left = rest
  }
}

fn Queue.flush(edit self, run: Run, edit tally: Tally) {
  proved require run.is_sound()
  claim @count == 0 and tally.jobs.size == old tally.jobs.size
  claim every question: Question {
    tally.count(question) == run.taken(old self, old tally, question)
  }

  run.sampler.draw(@trials, edit @durations)
  @batch.run(run.model.plan, @durations)
  tally.add_batch(run.model, @batch, @count)
  proof run.lanes_are_trials(@batch, @durations, @trials, @count)
  if run.check {
    for lane in 0..@count {
      expected = plain.schedule(run.model.plan, @durations.map(row => row[lane]))
      if not passes_agree(expected, @batch, lane) { differs(@trials[lane]) }
      @recount.add(run.model, @trials[lane], expected)
    }
  }

  @count = 0
}

fn Run.check_shortcut(
  self,
  shortcut: Shortcut,
  batch: Batch,
  first_trial: Size,
  sure: TrialSet,
  edit recount: Recount,
) {
  var durations = List.filled(@model.estimates.size, [u32(0); lanes])
  for first_lane in 0..width by lanes {
    @sampler.draw(draws.trials_from(first_trial + first_lane), edit durations)
    for lane in first_lane..first_lane + lanes {
      if not has_trial(sure, lane) { continue }
      expected = plain.schedule(@model.plan, durations.map(row => row[lane - first_lane]))
      if not shortcut_agrees(expected, shortcut, batch, lane) { differs(first_trial + lane) }
      recount.add(@model, first_trial + lane, expected)
    }
  }
}

fn differs(trial: Size) { panic("trial {trial + 1} differs from the plain version") }

fn shortcut_agrees(expected: Schedule, shortcut: Shortcut, batch: Batch, lane: Size) -> Bool {
  for job, place in shortcut.arc_of {
    is_critical = place is some(arc) and has_trial(batch.critical[arc], lane)
    if is_critical != expected.is_critical(job) { return false }
  }

  batch.finish[lane] == expected.finish
}

fn passes_agree(expected: Schedule, batch: Passes, lane: Lane) -> Bool {
  for job, critical in batch.critical {
    if has_lane(critical, lane) != expected.is_critical(job) { return false }
  }

  batch.finish[lane] == expected.finish
}

fn Tally.new(job_count: Size) -> Tally {
  claim result.jobs.size == job_count
  claim every question: Question { result.count(question) == 0 }

  Tally { jobs: List.filled(job_count, Criticality {}) }
}

// Counts the batch's first `count` lanes. In the last batch, the rest are trials nobody asked for.
simd fn Tally.add_batch(edit self, model: Model, batch: Passes, count: Size) {
  require count <= lanes, batch.critical.size == @jobs.size
  claim @jobs.size == old @jobs.size
  claim every question: Question {
    @count(question) == (old self).count(question) + count_lanes(model, batch, count, question)
  }

  counted: LaneSet = masks.bitmask_x32(k => k < count)
  late = counted & masks.bitmask_x32(k => batch.finish[k] > model.deadline)
  on_time = counted & ~late
  @late += late.count_ones()
  @on_time += on_time.count_ones()
  for lane in 0..count {
    invariant adds_days(@finishes, old @finishes, model, batch, lane)

    spec before = @finishes
    @finishes.get_or_insert(model.hours.day_of(batch.finish[lane]), 0) += 1
    proof one_more_day(@finishes, before, old @finishes, model, batch, lane)
  }

  for job, critical in batch.critical {
    @jobs[job].when_late += (critical & late).count_ones()
    @jobs[job].when_on_time += (critical & on_time).count_ones()
  }

  prove every question: Question {
    @count(question) == (old self).count(question) + count_lanes(model, batch, count, question)
  } by {
    count_lanes_by_bits(model, batch, count, late, on_time, question)
  }
}

fn Tally.add_counts(edit self, counts: Counts, arc_of: [u32?]) {
  require arc_of.size == @jobs.size
  claim @jobs.size == old @jobs.size
  claim every question: Question {
    @count(question) == (old self).count(question) + counts.count(about_arcs(question, arc_of))
  }

  @on_time += counts.trials - counts.late
  @late += counts.late
  for day, count in counts.finishes {
    invariant every other: Day {
      on_day(@finishes, other)
        == on_day(old @finishes, other)
          + if other.number < day { count_at(counts.finishes, other.number) } else { 0 }
    }

    if count > 0 { @finishes.get_or_insert(day, 0) += count }
  }

  for job, place in arc_of {
    arc = place else continue
    @jobs[job].when_late += counts.critical_when_late[arc]
    @jobs[job].when_on_time += counts.critical[arc] - counts.critical_when_late[arc]
  }
}

fn Tally.add_tally(edit self, other: Tally) {
  require other.jobs.size == @jobs.size
  claim @jobs.size == old @jobs.size
  claim every question: Question {
    @count(question) == (old self).count(question) + other.count(question)
  }

  @on_time += other.on_time
  @late += other.late
  for day, count in other.finishes {
    invariant every asked: Day {
      on_day(@finishes, asked)
        == on_day(old @finishes, asked)
          + if _rest.has(asked.number) { 0 } else { on_day(other.finishes, asked) }
    }

    @finishes.get_or_insert(day, 0) += count
  }

  for job, counts in other.jobs {
    @jobs[job].when_late += counts.when_late
    @jobs[job].when_on_time += counts.when_on_time
  }
}
