// Counts what happens in the shortcut's trials, a whole batch at a time.
import masks
import ./calendar { Hours }
import ./shortcut { Minutes, TrialSet, each_trial, too_long, width }

pub type Counts {
  deadline: u16,
  hours: Hours,
  pub readonly trials: Size = 0,
  pub readonly late: Size = 0,
  // How many trials finished on each working day.
  pub readonly finishes: List<Size> = [],
  // For each arc, in how many trials it was critical, and in how many late ones.
  pub readonly critical: List<Size>,
  pub readonly critical_when_late: List<Size>,
}

pub fn Counts.new(arc_count: Size, deadline: Size, hours: Hours) -> Counts {
  zeros = List.filled(arc_count, Size(0))

  // The shortcut is never sure of a trial that finishes after `too_long`.
  Counts {
    deadline: u16.of(deadline) else too_long,
    hours,
    critical: zeros,
    critical_when_late: zeros,
  }
}

// Counts just these trials of a batch.
pub simd fn Counts.add(edit self, trials: TrialSet, finish: Minutes, critical: [TrialSet]) {
  require critical.size == @critical.size, critical.size == @critical_when_late.size

  deadline = @deadline
  late = trials & masks.bitmask_x64(k => finish[k] > deadline)
  @trials += trials.count_ones()
  @late += late.count_ones()
  add_critical(trials, critical, edit @critical)
  add_critical(late, critical, edit @critical_when_late)
  add_finishes(trials, finish, @hours, edit @finishes)
}

inline fn add_critical(trials: TrialSet, critical: [TrialSet], edit counts: [Size]) {
  require counts.size == critical.size

  for arc in 0..counts.size { counts[arc] += (critical[arc] & trials).count_ones() }
}

inline fn add_finishes(trials: TrialSet, finish: Minutes, hours: Hours, edit counts: List<Size>) {
  var earliest = too_long, latest: u16 = 0
  for minutes in finish {
    (earliest, latest) = (min(earliest, minutes), max(latest, minutes))
  }

  (first_day, last_day) = (hours.day_of(earliest), hours.day_of(latest))
  counts.grow_to(last_day + 1, 0)
  if last_day - first_day >= width {
    each_trial(trials, lane => { counts[hours.day_of(finish[lane])] += 1 })
    return
  }

  // There are fewer days than trials, so it's quicker to go by days.
  var unfinished = trials
  for day in first_day..last_day {
    end_of_day = u16((day + 1) * hours.minutes())
    later = unfinished & masks.bitmask_x64(k => finish[k] > end_of_day)
    counts[day] += (unfinished ^ later).count_ones()
    unfinished = later
  }

  counts[last_day] += unfinished.count_ones()
}
