// Why each arc's row of lengths has its guess and its own jobs' draws, in every lane.
part of shortcut

import ../chains

spec fn capped(minutes: Int) -> Int { min(minutes, lane_limit) }

spec fn has_guessed_minutes(rows: [u16], net: Network) -> Bool {
  rows.size >= net.arcs.size
    and every at, arc in net.arcs { rows[at] == capped(arc.guessed_minutes else 0) }
}

// Whether any of the first `count` jobs is on the arc.
spec fn has_draw(arc_of: [u32?], arc: Int, count: Int) -> Bool {
  count > 0 and (is_on(arc_of, count - 1, arc) or has_draw(arc_of, arc, count - 1))
}

// The durations of those jobs.
spec fn drawn_minutes(arc_of: [u32?], durations: [u32], arc: Int, count: Int) -> Int {
  claim result >= 0
  claim has_draw(arc_of, arc, count) or result == 0

  if count <= 0 { return 0 }
  own = if is_on(arc_of, count - 1, arc) { chains.minutes_of(durations, count - 1) } else { 0 }
  drawn_minutes(arc_of, durations, arc, count - 1) + own
}

// The job of the draw before this one, which is where the generators are.
spec fn job_before(list: [Draw], at: Int) -> Int {
  if 0 < at <= list.size { list[at - 1].job } else { 0 }
}

// The first job that the draws before this one haven't dealt with.
spec fn next_job(list: [Draw], at: Int) -> Int {
  if 0 < at <= list.size { list[at - 1].job + 1 } else { 0 }
}

spec fn are_guessed(arc_of: [u32?], from: Int, to: Int) -> Bool {
  from <= to and every job, place in arc_of {
    if from <= job < to { place is none }
  }
}

spec fn is_draw(
  list: [Draw],
  at: Int,
  arc_of: [u32?],
  estimates: [Estimate],
  rows: [u16],
  arc_count: Int,
) -> Bool {
  opaque

  require 0 <= at < list.size

  Draw { steps, onto, arc, triangle, job } = list[at]
  job == job_before(list, at) + steps
    and are_guessed(arc_of, next_job(list, at), job)
    and is_on(arc_of, job, arc)
    and arc < arc_count <= rows.size
    and job < estimates.size
    and draws.stands_for(triangle, estimates[job])
    and if has_draw(arc_of, arc, job) {
      onto == arc
    } else {
      arc_count <= onto < rows.size and rows[onto] == rows[arc]
    }
}

// There's a draw for each of the first `count` jobs that's on an arc, in order.
spec fn are_draws(
  list: [Draw],
  arc_of: [u32?],
  estimates: [Estimate],
  rows: [u16],
  arc_count: Int,
  count: Int,
) -> Bool {
  opaque
  are_guessed(arc_of, next_job(list, list.size), count)
    and every at in 0..list.size { is_draw(list, at, arc_of, estimates, rows, arc_count) }
}

proof fn draw_job(
  list: [Draw],
  before: [Draw],
  arc_of: [u32?],
  estimates: [Estimate],
  rows: [u16],
  rows_before: [u16],
  arc_count: Int,
) {
  require list.size == before.size + 1, list[..before.size] == before

  spec added = list[before.size]

  require are_draws(before, arc_of, estimates, rows_before, arc_count, added.job)
  require rows_before.is_prefix_of(rows), added.job == job_before(before, before.size) + added.steps
  require is_on(arc_of, added.job, added.arc), added.arc < arc_count <= rows.size
  require added.job < estimates.size, draws.stands_for(added.triangle, estimates[added.job])
  require if has_draw(arc_of, added.arc, added.job) {
    added.onto == added.arc
  } else {
    arc_count <= added.onto < rows.size and rows[added.onto] == rows[added.arc]
  }

  claim are_draws(list, arc_of, estimates, rows, arc_count, added.job + 1)
}

// The rows that no draw writes to still have their guessed minutes.
spec fn keeps_constants(lengths: [Minutes], shortcut: Shortcut) -> Bool {
  lengths.size == shortcut.guessed_minutes.size and every at, row in lengths {
    (at < shortcut.sources.size and has_draw(shortcut.arc_of, at, shortcut.arc_of.size))
      or is_constant(row, shortcut.guessed_minutes[at])
  }
}

spec fn is_constant(row: Minutes, minutes: Int) -> Bool {
  every k in 0..width { row[k] == minutes }
}

// The row has the arc's length in each trial, counting only the first `count` jobs.
spec fn Shortcut.is_length(self, row: Minutes, first_trial: Int, arc: Int, count: Int) -> Bool {
  opaque
  0 <= arc < @guessed_minutes.size and every k in 0..width {
    row[k] == capped(
      @guessed_minutes[arc]
        + drawn_minutes(@arc_of, drawn(@estimates, @seed, first_trial + k), arc, count)
    )
  }
}

spec fn Shortcut.has_drawn(self, lengths: [Minutes], first_trial: Int, count: Int) -> Bool {
  every arc, row in lengths {
    if has_draw(@arc_of, arc, count) { @is_length(row, first_trial, arc, count) }
  }
}

proof fn Shortcut.draw_is_valid(self, at: Int) {
  require 0 <= at < @draws.size

  spec this = @draws[at]
  claim this.job == job_before(@draws, at) + this.steps
  claim this.job < @estimates.size and draws.stands_for(this.triangle, @estimates[this.job])
}

proof fn Shortcut.skip_guessed(self, lengths: [Minutes], first_trial: Int, from: Int, to: Int) {
  require from >= 0, are_guessed(@arc_of, from, to), @has_drawn(lengths, first_trial, from)
  claim @has_drawn(lengths, first_trial, to)
}

proof fn has_its_draw(arc_of: [u32?], job: Int, arc: Int, count: Int) {
  require is_on(arc_of, job, arc), job < count
  claim has_draw(arc_of, arc, count)

  if job < count - 1 { has_its_draw(arc_of, job, arc, count - 1) }
}

proof fn Shortcut.draw_one_more(
  self,
  lengths: [Minutes],
  before: [Minutes],
  minutes: Minutes,
  first_trial: Int,
  at: Int,
) {
  require 0 <= at < @draws.size, keeps_constants(before, self)
  require @has_drawn(before, first_trial, next_job(@draws, at))

  spec this = @draws[at]

  require this.job < @estimates.size,
    this.arc < before.size,
    this.onto < before.size,
    lengths.size == before.size
  require every k in 0..width {
    minutes[k] == drawn(@estimates, @seed, first_trial + k)[this.job]
  }

  require every k in 0..width {
    lengths[this.arc][k] == capped(before[this.onto][k] + minutes[k])
  }

  require every arc, row in lengths { arc == this.arc or row == before[arc] }

  claim keeps_constants(lengths, self)
  claim @has_drawn(lengths, first_trial, this.job + 1)

  has_its_draw(@arc_of, this.job, this.arc, @arc_of.size)
  @skip_guessed(before, first_trial, next_job(@draws, at), this.job)
}

proof fn Shortcut.all_drawn(self, lengths: [Minutes], first_trial: Int, arc: Int) {
  require 0 <= arc < @sources.size, keeps_constants(lengths, self)
  require @has_drawn(lengths, first_trial, next_job(@draws, @draws.size))
  claim @is_length(lengths[arc], first_trial, arc, @arc_of.size)

  @skip_guessed(lengths, first_trial, next_job(@draws, @draws.size), @arc_of.size)
}
