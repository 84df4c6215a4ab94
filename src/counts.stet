// Counts what happens in the shortcut's trials, a whole batch at a time.
import masks
import ./calendar { Hours }
import ./questions { Day, Question }
import ./shortcut { Minutes, TrialSet, has_arc, lane_limit, width }

part proofs/counts

pub type Counts {
  pub readonly deadline: u16,
  pub readonly hours: Hours,
  pub readonly trials: Size = 0,
  pub readonly late: Size = 0,
  // How many trials finished on each working day.
  pub readonly finishes: List<Size> = [],
  // For each arc, in how many trials it was critical, and in how many late ones.
  pub readonly critical: List<Size>,
  pub readonly critical_when_late: List<Size>,
}

// In how many trials the answer was yes. Here a question's "job" is an arc.
pub spec fn Counts.count(self, question: Question) -> Int {
  match question {
    :on_time => @trials - @late
    :late => @late
    :finished_on(day) => count_at(@finishes, day.number)
    :critical_when_late(arc) => count_at(@critical_when_late, arc)
    :critical_when_on_time(arc) => count_at(@critical, arc) - count_at(@critical_when_late, arc)
  }
}

pub spec fn count_at(counts: [Size], at: Int) -> Int {
  if 0 <= at < counts.size { counts[at] } else { 0 }
}

// The same, for these trials of a batch.
pub spec fn Counts.count_in(
  self,
  trials: TrialSet,
  finish: Minutes,
  critical: [TrialSet],
  question: Question,
) -> Int {
  range_list(0, width).count(k => has_bit(trials, k) and @answer(finish, critical, k, question))
}

pub spec fn Counts.answer(
  self,
  finish: Minutes,
  critical: [TrialSet],
  k: Int,
  question: Question,
) -> Bool {
  question.answer(finish_in(finish, k), has_arc(critical, question.job(), k), @deadline, @hours)
}

spec fn finish_in(finish: Minutes, k: Int) -> u16 {
  if 0 <= k < width { finish[k] } else { 0 }
}

pub fn Counts.new(arc_count: Size, deadline: Size, hours: Hours) -> Counts {
  claim result.deadline == min(deadline, lane_limit) and result.hours == hours
  claim every question: Question { result.count(question) == 0 }

  zeros = List.filled(arc_count, Size(0))

  // The shortcut is never sure of a trial that finishes after `lane_limit`.
  Counts {
    deadline: u16.of(deadline) else lane_limit,
    hours,
    critical: zeros,
    critical_when_late: zeros,
  }
}

// Counts just these trials of a batch.
pub simd fn Counts.add(edit self, trials: TrialSet, finish: Minutes, critical: [TrialSet]) {
  require critical.size == @critical.size, critical.size == @critical_when_late.size
  claim @deadline == old @deadline and @hours == old @hours
  claim every question: Question {
    @count(question) == (old self).count(question) + @count_in(trials, finish, critical, question)
  }

  deadline = @deadline
  late = trials & masks.bitmask_x64(k => finish[k] > deadline)
  @trials += trials.count_ones()
  @late += late.count_ones()
  add_critical(trials, critical, edit @critical)
  add_critical(late, critical, edit @critical_when_late)
  add_finishes(trials, finish, @hours, edit @finishes)
  prove every question: Question {
    @count(question) == (old self).count(question) + @count_in(trials, finish, critical, question)
  } by {
    @count_by_bits(trials, late, finish, critical, question)
  }
}

inline fn add_critical(trials: TrialSet, critical: [TrialSet], edit counts: [Size]) {
  require counts.size == critical.size
  claim every arc in 0..counts.size {
    counts[arc] == (old counts)[arc] + (critical[arc] & trials).count_ones()
  }

  for arc in 0..counts.size { counts[arc] += (critical[arc] & trials).count_ones() }
}

inline fn add_finishes(trials: TrialSet, finish: Minutes, hours: Hours, edit counts: List<Size>) {
  claim are_counted(counts, old counts, trials, 0, finish, hours)

  var earliest = lane_limit, latest: u16 = 0
  for at, minutes in finish {
    invariant every k in 0..at { earliest <= finish[k] <= latest }

    (earliest, latest) = (min(earliest, minutes), max(latest, minutes))
  }

  (first_day, last_day) = (hours.day_of(earliest), hours.day_of(latest))
  prove every k in 0..width { first_day <= day_in(finish, hours, k) <= last_day }

  counts.grow_to(last_day + 1, 0)
  var unfinished = trials
  if last_day - first_day >= width {
    while unfinished != 0 {
      invariant are_counted(counts, old counts, trials, unfinished, finish, hours)

      lane = masks.first_set_bit(unfinished)
      rest = masks.clear_first_set_bit(unfinished)
      day = hours.day_of(finish[lane])
      proof count_lane(unfinished, rest, finish, hours, lane)
      counts[day] += 1
      unfinished = rest
    }

    return
  }

  // There are fewer days than trials, so it's quicker to go by days.
  for day in first_day..last_day {
    invariant are_counted(counts, old counts, trials, unfinished, finish, hours)
    invariant every k in 0..width {
      if has_bit(unfinished, k) { day_in(finish, hours, k) >= day }
    }

    end_of_day = u16((day + 1) * hours.minutes())
    later = unfinished & masks.bitmask_x64(k => finish[k] > end_of_day)
    prove every k in 0..width { (finish[k] > end_of_day) == (day_in(finish, hours, k) > day) } by {
      ends_after_day(finish[k], hours, day)
    }

    proof count_day(unfinished, later, finish, hours, day)
    counts[day] += (unfinished ^ later).count_ones()
    unfinished = later
  }

  proof count_day(unfinished, 0, finish, hours, last_day)
  counts[last_day] += unfinished.count_ones()
}
