// Why counting bits counts trials.
part of counts

spec fn day_in(finish: Minutes, hours: Hours, k: Int) -> Int {
  day_number(finish_in(finish, k), hours)
}

spec fn day_number(finish: u16, hours: Hours) -> Int {
  opaque

  claim result == hours.day_of(finish)

  max(Int(finish) - 1, 0) / hours.minutes()
}

proof fn ends_after_day(finish: u16, hours: Hours, day: Int) {
  require day >= 0
  claim (finish > (day + 1) * hours.minutes()) == (day_number(finish, hours) > day)
}

spec fn finishing_on(trials: TrialSet, finish: Minutes, hours: Hours, day: Int) -> Int {
  opaque

  claim trials != 0 or result == 0

  range_list(0, width).count(k => has_bit(trials, k) and day_in(finish, hours, k) == day)
}

// All of the trials but those that are `left` have been added to their days' counts.
spec fn are_counted(
  counts: [Size],
  before: [Size],
  trials: TrialSet,
  left: TrialSet,
  finish: Minutes,
  hours: Hours,
) -> Bool {
  every day: Day {
    count_at(counts, day.number) + finishing_on(left, finish, hours, day.number)
      == count_at(before, day.number) + finishing_on(trials, finish, hours, day.number)
  }
}

proof fn count_day(trials: TrialSet, rest: TrialSet, finish: Minutes, hours: Hours, day: Int) {
  require every k in 0..width {
    if has_bit(trials, k) {
      has_bit(rest, k) or day_in(finish, hours, k) == day
    } else {
      not has_bit(rest, k)
    }
  }

  claim every other: Day {
    finishing_on(trials, finish, hours, other.number)
      == finishing_on(rest, finish, hours, other.number)
        + if other.number == day { (trials ^ rest).count_ones() } else { 0 }
  } by {
    questions.ones_where(trials ^ rest, k => has_bit(trials, k) and not has_bit(rest, k))
    questions.count_apart(
      width,
      k => has_bit(trials, k) and day_in(finish, hours, k) == other.number,
      k => has_bit(rest, k) and day_in(finish, hours, k) == other.number,
      k => other.number == day and has_bit(trials, k) and not has_bit(rest, k),
    )
  }
}

proof fn count_lane(trials: TrialSet, rest: TrialSet, finish: Minutes, hours: Hours, lane: Int) {
  require has_bit(trials, lane),
    every k in 0..width { has_bit(rest, k) == (has_bit(trials, k) and k != lane) }
  claim every day: Day {
    finishing_on(trials, finish, hours, day.number)
      == finishing_on(rest, finish, hours, day.number)
        + Int(day.number == day_in(finish, hours, lane))
  } by {
    count_differs_at(
      range_list(0, width),
      lane,
      k => has_bit(trials, k) and day_in(finish, hours, k) == day.number,
      k => has_bit(rest, k) and day_in(finish, hours, k) == day.number,
    )
  }
}

proof fn Counts.count_by_bits(
  self,
  trials: TrialSet,
  late: TrialSet,
  finish: Minutes,
  critical: [TrialSet],
  question: Question,
) {
  require every k in 0..width {
    has_bit(late, k) == (has_bit(trials, k) and finish[k] > @deadline)
  }

  spec arcs = if 0 <= question.job() < critical.size {
    critical[question.job()]
  } else {
    TrialSet(0)
  }

  claim @count_in(trials, finish, critical, question) == match question {
    :on_time => trials.count_ones() - late.count_ones()
    :late => late.count_ones()
    :finished_on(day) => finishing_on(trials, finish, @hours, day.number)
    :critical_when_late(_) => (arcs & late).count_ones()
    :critical_when_on_time(_) => (arcs & trials).count_ones() - (arcs & late).count_ones()
  }

  if question is :finished_on(Day { number: day }) {
    unfold finishing_on(trials, finish, @hours, day)
    prove every k in 0..width {
      questions.is_on_day(finish[k], @hours, day) == (day_in(finish, @hours, k) == day)
    }

    return
  }

  spec asked = if question is :on_time | :late { ~TrialSet(0) } else { arcs }
  spec wanted = if question is :late | :critical_when_late(_) {
    asked & late
  } else {
    asked & trials & ~late
  }

  questions.ones_where(wanted, k => has_bit(trials, k) and @answer(finish, critical, k, question))

  ones_apart(asked & trials, asked & trials & ~late, asked & late)
}

proof fn ones_apart(all: TrialSet, some_of: TrialSet, others: TrialSet) {
  require every k in 0..width {
    Int(has_bit(all, k)) == Int(has_bit(some_of, k)) + Int(has_bit(others, k))
  }

  claim all.count_ones() == some_of.count_ones() + others.count_ones()

  questions.ones_where(all, k => has_bit(all, k))
  questions.ones_where(some_of, k => has_bit(some_of, k))
  questions.ones_where(others, k => has_bit(others, k))
  questions.count_apart(
    width,
    k => has_bit(all, k),
    k => has_bit(some_of, k),
    k => has_bit(others, k),
  )
}
