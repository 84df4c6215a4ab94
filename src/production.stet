// Reads a production file, and checks that it can be simulated.
import time { Date }
import ./calendar { Calendar, ClockTime, weekday_of }
import ./chains { finish_of }
import ./draws { are_within }
import ./durations { read_estimate }
import ./job_names { JobNames }
import ./model { Model, has_room }
import ./outline { Outline, Refusal }
import ./plain
import ./progress { Hold }
import ./status { Status, check_dates, check_progress, keeps_to_statuses, read_status, says_done }
import ./values
import ./waits { follows_lines, make_plan }
import ./warnings { find_warnings }

pub data Production {
  title: Text,
  starts: Date,
  // The file tells how things stand before this day's work.
  today: Date?,
  opens_on: Date,
  opens_at: ClockTime,
  job_names: JobNames,
  statuses: List<Status>,
  holds: List<Hold>,
  // The work that's left. Its jobs are the file's, and then the holds.
  model: Model,
  // Those that the model's estimates include, in the order given. A file has none of its own.
  what_ifs: List<WhatIf> = [],
  calendar: Calendar,
  // The closed dates that take away a working day, up to the opening or the last possible finish.
  closures: List<Date>,
  // The date of each working day, up to the last on which a trial could finish.
  dates: List<Date>,
  warnings: List<Text>,
} where statuses.size == job_names.written.size, statuses.size + holds.size == model.estimates.size

// The job takes exactly this long. If it's under way, that's the time remaining.
pub data WhatIf { job: Size, minutes: u32 }

pub fn Production.parse(text: Str) -> Production {
  // Any trial's finish fits in a lane of the full passes, and has a date.
  claim if succeeds { has_room(result.model, result.dates.size) }

  // The plan and the names are those of the file's own lines, in their order, except that nothing
  // waits for a job that's done.
  claim if succeeds {
    any Outline.parse(given) returned outline {
      given == text
        and follows_lines(result.model.plan, outline.jobs, says_done)
        and result.job_names.are_of(outline.jobs)
        and every job, line in outline.jobs { (result.statuses[job] is :done) == says_done(line) }
    }
  }

  // All the file's waits fit in one plan, so there's no circle even among jobs that are done.
  claim if succeeds {
    any Outline.parse(given) returned outline {
      given == text
        and any make_plan(_, _) returned whole { follows_lines(whole, outline.jobs, _ => false) }
    }
  }

  // Each date with working time before it has a hold in the plan, and the report is told which.
  claim if succeeds {
    progress.are_holds(result.holds, result.statuses, result.calendar)
      and progress.has_holds(
        result.model.plan, result.model.estimates, result.statuses.size, result.holds,
      )
  }

  // No job starts before its date, and one that's done adds no time.
  claim if succeeds {
    keeps_to_statuses(result.model, result.statuses, result.calendar)
  }

  // No remaining work is done before today.
  claim if succeeds {
    result.calendar.first_day == max(result.starts, result.today else result.starts)
      and every date in result.dates { date.day_number() >= result.calendar.first_day.day_number() }
  }

  // The calendar that the report shows is the one that gave the hours, the deadline and the dates.
  claim if succeeds {
    result.model.hours == result.calendar.hours
      and result.model.deadline == result.calendar.minutes_before(result.opens_on, result.opens_at)
      and result.calendar.working_days(result.dates.size) == result.dates
  }

  // The report lists just those days of the working week that weren't worked, up to the opening or
  // the last possible finish.
  claim if succeeds {
    every date: Date {
      result.closures.has(date)
        == (result.calendar.closed.has(date)
          and result.calendar.weekdays.has(weekday_of(date))
          and result.calendar.first_day <= date
          and (date <= result.opens_on or date <= result.dates[result.dates.size - 1]))
    }
  }

  file = Outline.parse(text)
  closed = file.setting(:closed, values.dates)
  starts = file.setting(:starts, value => Date.parse(value))
  today = file.optional_setting(:today, value => Date.parse(value))
  calendar = Calendar {
    first_day: max(starts, today else starts),
    weekdays: file.setting(:days, values.weekdays),
    hours: file.setting(:hours, values.hours),
    closed: Set.of(closed),
  }

  (opens_on, opens_at) = file.setting(:opens, values.date_and_time)
  deadline = calendar.minutes_before(opens_on, opens_at)
  if deadline == 0 {
    counting = if calendar.first_day > starts { ", counting from \"today\"" } else { "" }
    fail Refusal { problems: ["there's no working time between the start and opening{counting}"] }
  }

  if file.jobs.is_empty() { fail Refusal { problems: ["there are no jobs"] } }

  planned = file.jobs.map(job => {
    read_estimate(job.line, [job.shortest, job.likeliest, job.longest], calendar.hours)
  })

  statuses = file.jobs.map(job => read_status(job, calendar.hours))
  job_names = JobNames.new(file.jobs)
  plan = make_plan(file.jobs, job_names)
  check_dates(file.jobs, statuses, planned)
  check_progress(file.jobs, statuses, plan, today)

  holds = progress.find_holds(statuses, calendar) else fail schedule_too_long()
  model = progress.work_left(plan, planned, statuses, holds, calendar, deadline)
  dates = possible_dates(model, calendar) else fail schedule_too_long()

  last_day = max(opens_on, dates[dates.size - 1])
  needless_closures = calendar.needless_closures(closed, starts, last_day)
  warnings = find_warnings(file, statuses, starts, today, needless_closures)

  Production {
    title: file.setting(:show, value => some("{value}")),
    starts,
    today,
    opens_on,
    opens_at,
    job_names,
    statuses,
    holds,
    model,
    calendar,
    closures: calendar.closures(last_day),
    dates,
    warnings,
  }
}

// The jobs that can still threaten the show, in the file's order.
pub fn Production.unfinished_jobs(self) -> List<Int> {
  claim every job, status in @statuses { result.has(job) == (status is not :done) }

  List.filled_by(@statuses.size, job => job).filter(job => @statuses[job] is not :done)
}

// A hold is simulated as one more job, after the file's. This is its number in the model, and so in
// a tally.
pub fn Production.hold_number(self, at: Size) -> Size { @statuses.size + at }

fn schedule_too_long() -> Refusal {
  Refusal {
    problems: [
      "at their longest, the jobs would take thousands of years, or run past the year 9999",
    ],
  }
}

// No trial finishes later than the one in which every job takes its longest. So if that one has a
// date, and fits in a lane, then they all do.
fn possible_dates(model: Model, calendar: Calendar) -> List<Date>? {
  claim if result is some(dates) { has_room(model, dates.size) }
  claim if result is some(dates) { calendar.working_days(dates.size) == dates }

  longest = model.estimates.map(estimate => estimate.longest)
  slowest = plain.schedule(model.plan, longest)
  prove every durations: [u32] {
    if are_within(durations, model.estimates) { finish_of(model.plan, durations) <= slowest.finish }
  } by {
    chains.finishes_no_later(model.plan, durations, longest)
  }

  calendar.working_days(model.hours.day_of(try u32.of(slowest.finish)) + 1)
}
