// The counts that a report is written from, and the ways to add trials to them.
import masks
import ./counts { Counts, count_at }
import ./model { Model }
import ./passes { LaneSet, Passes, lanes }
import ./questions { Day, Question, count_first }

part proofs/tally

// In how many trials a job was on the critical path.
pub data Criticality { when_late: Size = 0, when_on_time: Size = 0 }

pub data Tally {
  on_time: Size = 0,
  late: Size = 0,
  // How many trials finished on each working day.
  finishes: Map<Int, Int> = Map(),
  jobs: List<Criticality>,
}

pub fn Tally.new(job_count: Size) -> Tally {
  claim result.jobs.size == job_count
  claim every question: Question { result.count(question) == 0 }

  Tally { jobs: List.filled(job_count, Criticality {}) }
}

// What the tally has for that count.
pub spec fn Tally.count(self, question: Question) -> Int {
  match question {
    :on_time => @on_time
    :late => @late
    :finished_on(day) => on_day(@finishes, day)
    :critical_when_late(job) => if 0 <= job < @jobs.size { @jobs[job].when_late } else { 0 }
    :critical_when_on_time(job) => if 0 <= job < @jobs.size { @jobs[job].when_on_time } else { 0 }
  }
}

pub fn Tally.trials(self) -> Size { @on_time + @late }

// How many trials were done by the end of this working day.
pub fn Tally.finished_by(self, day: Int) -> Size {
  var total = 0
  for finish_day, count in @finishes {
    if finish_day <= day { total += count }
  }

  total
}

// The first working day by whose end at least this percentage of the trials were done.
pub fn Tally.day_reaching(self, percent: Int) -> Size {
  require 1 <= percent <= 100, @trials() > 0

  var done = 0
  for day in @finishes.keys().sorted() {
    done += @finishes[day]
    if done * 100 >= percent * @trials() { return day }
  }

  panic("every trial finishes on some day")
}

// Counts the batch's first `count` lanes. In the last batch, the rest are trials nobody asked for.
pub simd fn Tally.add_batch(edit self, model: Model, batch: Passes, count: Size) {
  require count <= lanes, batch.critical.size == @jobs.size
  claim @jobs.size == old @jobs.size
  claim every question: Question {
    @count(question) == (old self).count(question) + count_lanes(model, batch, count, question)
  }

  counted: LaneSet = masks.bitmask_x32(k => k < count)
  late = counted & masks.bitmask_x32(k => batch.finish[k] > model.deadline)
  on_time = counted & ~late
  @late += late.count_ones()
  @on_time += on_time.count_ones()
  for lane in 0..count {
    invariant adds_days(@finishes, old @finishes, model, batch, lane)

    spec before = @finishes
    @finishes.get_or_insert(model.hours.day_of(batch.finish[lane]), 0) += 1
    proof one_more_day(@finishes, before, old @finishes, model, batch, lane)
  }

  for job, critical in batch.critical {
    @jobs[job].when_late += (critical & late).count_ones()
    @jobs[job].when_on_time += (critical & on_time).count_ones()
  }

  prove every question: Question {
    @count(question) == (old self).count(question) + count_lanes(model, batch, count, question)
  } by {
    count_lanes_by_bits(model, batch, count, late, on_time, question)
  }
}

// Adds the shortcut's counts, which are by arc and not by job.
pub fn Tally.add_counts(edit self, counts: Counts, arc_of: [u32?]) {
  require arc_of.size == @jobs.size
  claim @jobs.size == old @jobs.size
  claim every question: Question {
    @count(question) == (old self).count(question) + counts.count(about_arcs(question, arc_of))
  }

  @on_time += counts.trials - counts.late
  @late += counts.late
  for day, count in counts.finishes {
    invariant every other: Day {
      on_day(@finishes, other)
        == on_day(old @finishes, other)
          + if other.number < day { count_at(counts.finishes, other.number) } else { 0 }
    }

    if count > 0 { @finishes.get_or_insert(day, 0) += count }
  }

  for job, place in arc_of {
    arc = place else continue
    @jobs[job].when_late += counts.critical_when_late[arc]
    @jobs[job].when_on_time += counts.critical[arc] - counts.critical_when_late[arc]
  }
}

pub fn Tally.add_tally(edit self, other: Tally) {
  require other.jobs.size == @jobs.size
  claim @jobs.size == old @jobs.size
  claim every question: Question {
    @count(question) == (old self).count(question) + other.count(question)
  }

  @on_time += other.on_time
  @late += other.late
  for day, count in other.finishes {
    invariant every asked: Day {
      on_day(@finishes, asked)
        == on_day(old @finishes, asked)
          + if _rest.has(asked.number) { 0 } else { on_day(other.finishes, asked) }
    }

    @finishes.get_or_insert(day, 0) += count
  }

  for job, counts in other.jobs {
    @jobs[job].when_late += counts.when_late
    @jobs[job].when_on_time += counts.when_on_time
  }
}
