// The questions that a report counts the answers to. None of this is compiled.
import ./calendar { Hours }

pub spec type Question =
  | on_time
  | late
  | finished_on(Day)
  | critical_when_late(Int)
  | critical_when_on_time(Int)

// A working day, counted from 0. Unlike an Int, it ranges over all numbers in a claim.
pub spec data Day { number: Int }

// Which job it asks about, or -1.
pub spec fn Question.job(self) -> Int {
  match self {
    :critical_when_late(job) | :critical_when_on_time(job) => job
    :on_time | :late | :finished_on(_) => -1
  }
}

// The answer for a trial with this finish. `is_critical` is about the question's own job.
pub spec fn Question.answer(
  self,
  finish: Int,
  is_critical: Bool,
  deadline: Int,
  hours: Hours,
) -> Bool {
  match self {
    :on_time => finish <= deadline
    :late => finish > deadline
    :finished_on(day) => is_on_day(finish, hours, day.number)
    :critical_when_late(_) => is_critical and finish > deadline
    :critical_when_on_time(_) => is_critical and finish <= deadline
  }
}

// It's the first working day by whose end the work is done.
pub spec fn is_on_day(finish: Int, hours: Hours, day: Int) -> Bool {
  opaque
  day >= 0
    and finish <= (day + 1) * hours.minutes()
    and (day == 0 or finish > day * hours.minutes())
}

// A set of lanes has as many ones as there are lanes that pass its test.
pub proof fn ones_where(set: u64, test: fn(Int) -> Bool) {
  require every k in 0..64 { has_bit(set, k) == test(k) }
  claim set.count_ones() == range_list(0, 64).count(test)

  prove set.count_ones() == range_list(0, 64).count(k => has_bit(set, k))

  count_same(range_list(0, 64), k => has_bit(set, k), test)
}

pub proof fn count_apart(
  size: Int,
  either: fn(Int) -> Bool,
  one: fn(Int) -> Bool,
  other: fn(Int) -> Bool,
) {
  require every k in 0..size { Int(either(k)) == Int(one(k)) + Int(other(k)) }
  claim range_list(0, size).count(either)
    == range_list(0, size).count(one) + range_list(0, size).count(other)

  if size > 0 { count_apart(size - 1, either, one, other) }
}

pub proof fn count_first(size: Int, count: Int, whole: fn(Int) -> Bool, first: fn(Int) -> Bool) {
  require count >= 0, every k in 0..size { whole(k) == (k < count and first(k)) }
  claim range_list(0, size).count(whole) == range_list(0, min(size, count)).count(first)

  if size > 0 { count_first(size - 1, count, whole, first) }
}
