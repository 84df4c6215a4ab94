// Why each way of adding to a tally adds just the trials that it's meant to.
part of tally

spec fn on_day(finishes: Map<Int, Int>, day: Day) -> Int { finishes.get(day.number) else 0 }

// A question's answer for a lane of the full passes.
pub spec fn lane_answer(model: Model, batch: Passes, lane: Int, question: Question) -> Bool {
  job = question.job()
  is_critical = 0 <= job < batch.critical.size and has_bit32(batch.critical[job], lane)
  0 <= lane < lanes
    and question.answer(batch.finish[lane], is_critical, model.deadline, model.hours)
}

pub spec fn count_lanes(model: Model, batch: Passes, count: Int, question: Question) -> Int {
  opaque

  claim count > 0 or result == 0

  range_list(0, count).count(lane => lane_answer(model, batch, lane, question))
}

spec fn adds_days(
  finishes: Map<Int, Int>,
  before: Map<Int, Int>,
  model: Model,
  batch: Passes,
  count: Int,
) -> Bool {
  every day: Day {
    on_day(finishes, day)
      == on_day(before, day) + count_lanes(model, batch, count, :finished_on(day))
  }
}

proof fn one_more_day(
  finishes: Map<Int, Int>,
  before: Map<Int, Int>,
  first: Map<Int, Int>,
  model: Model,
  batch: Passes,
  lane: Int,
) {
  require 0 <= lane < lanes, adds_days(before, first, model, batch, lane)
  require every day: Day {
    on_day(finishes, day)
      == on_day(before, day) + Int(day.number == model.hours.day_of(batch.finish[lane]))
  }

  claim every day: Day {
    on_day(finishes, day)
      == on_day(first, day) + count_lanes(model, batch, lane + 1, :finished_on(day))
  }
}

proof fn count_lanes_by_bits(
  model: Model,
  batch: Passes,
  count: Int,
  late: LaneSet,
  on_time: LaneSet,
  question: Question,
) {
  require 0 <= count <= lanes
  require every k in 0..lanes {
    has_bit32(late, k) == (k < count and batch.finish[k] > model.deadline)
  }

  require every k in 0..lanes {
    has_bit32(on_time, k) == (k < count and batch.finish[k] <= model.deadline)
  }

  spec critical = if 0 <= question.job() < batch.critical.size {
    batch.critical[question.job()]
  } else {
    LaneSet(0)
  }

  spec wanted = match question {
    :on_time | :finished_on(_) => on_time
    :late => late
    :critical_when_late(_) => critical & late
    :critical_when_on_time(_) => critical & on_time
  }

  claim question is :finished_on(_)
    or count_lanes(model, batch, count, question) == wanted.count_ones()

  if question is :finished_on(_) { return }

  prove wanted.count_ones() == range_list(0, lanes).count(k => has_bit32(wanted, k))
  count_first(lanes, count, k => has_bit32(wanted, k), k => lane_answer(model, batch, k, question))
}

// The same question, about the arc that its job is on.
pub spec fn about_arcs(question: Question, arc_of: [u32?]) -> Question {
  job = question.job()
  arc = if 0 <= job < arc_of.size and arc_of[job] is some(place) { Int(place) } else { -1 }
  match question {
    :critical_when_late(_) => :critical_when_late(arc)
    :critical_when_on_time(_) => :critical_when_on_time(arc)
    :on_time | :late | :finished_on(_) => question
  }
}
