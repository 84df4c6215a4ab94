import random
import ./calendar { Weekday }
import ./draws { Estimate }
import ./helpers { clock_text }
import ./report
import ./sample_files { any_file, job_lines, opens_friday, problems, with_today }
import ./simulation

test "a file's settings and jobs are read, in any order" {
  show = Production.parse("""
    show: The Tempest
    Paint | 1h | 1d | 1d 30m | BUILD, Buy paint
    Build | 1d | 2d | 3d
    Buy paint | 0 | 5m | 10m |
    starts: 2027-02-01
    opens: 2027-02-08 11:00
    days: Mon Tue Sat
    hours: 10:00-16:00
    closed: 2027-02-02
    """)

  expect show.title == "The Tempest"
  expect show.job_names.written == ["Paint", "Build", "Buy paint"]
  expect show.model.estimates[0] == Estimate { shortest: 60, likeliest: 360, longest: 390 }
  expect show.model.plan.waits_for(0) == [1, 2]
  expect show.model.deadline == 2 * 360 + 60
  expect show.dates.map(date => date.day) == [1, 6, 8, 9, 13]
}

test "durations have to be readable and in order" {
  expect problems(opens_friday + "Sew | 1h | 2 | 3h")
    == [`line 3: can't use "2" as a duration. Write one such as 45m, 1.5d or 2h 30m`]
  expect problems(opens_friday + each("Sew | 2h | 1h | 3h", "Sew | 1h | 1d | 7h"))
    == ["line 3: the durations have to be in the order shortest, likeliest, longest"]
}

test "there has to be work to do, and time to do it in" {
  expect problems(opens_friday) == ["there are no jobs"]
  expect problems("starts: 2027-02-01\nopens: 2026-03-19 19:30\nSew | 1h | 2h | 3h")
    == ["there's no working time between the start and opening"]
}

test "today has to be a date, with working time between it and opening" {
  expect problems(
    opens_friday + "today: {each("", "Tuesday", "2027-02-02 12:00")}\nSew | 1h | 2h | 3h"
  ) == [`line 3: can't read this setting. Write it as in "today: 2027-02-09"`]
  expect problems(opens_friday + "today: 2027-02-06\nSew | 1h | 2h | 3h")
    == [`there's no working time between the start and opening, counting from "today"`]
  expect Production.parse(opens_friday + "today: 2027-02-05\nSew | 1h | 2h | 3h").model.deadline
    == 180
}

test "the longest schedule includes waiting for dates" {
  all_hours = "days: Mon Tue Wed Thu Fri Sat Sun\nhours: 00:00-24:00\n"
  last_days = "starts: 9999-12-01\nopens: 9999-12-02 12:00\nA | 1m | 1m | 1h | | not before"
  expect problems("{last_days} 9999-12-31 16:00") == []

  text = each(
    "{last_days} 9999-12-31 16:01",
    "{opens_friday}A | 1m | 1m | 4294967295m | | not before 2027-02-01 09:01",
    "starts: 1800-01-01\nopens: 1800-01-02 12:00\n{all_hours}A | 1m | 1m | 1m | | not before 9999-01-01",
  )

  expect problems(text)
    == ["at their longest, the jobs would take thousands of years, or run past the year 9999"]
}

test "the longest schedule is of the time that's left" {
  sew = "Sew | 0 | 0 | 4294967295m"
  expect problems("{with_today}{sew} | | {each("done", "left 0, 0, 1h")}\nFit | 0 | 0 | 1m | Sew")
    == []
  expect problems("{with_today}Sew | 0 | 0 | 0 | | left 0, 0, 4294967295m")
    == ["at their longest, the jobs would take thousands of years, or run past the year 9999"]
}

test "a schedule that could overflow a lane or the calendar is refused" {
  text = each(
    opens_friday + "A | 0 | 0 | 4294967295m\nB | 0 | 0 | 1m | A",
    "starts: 9999-12-01\nopens: 9999-12-02 12:00\nA | 0 | 0 | 30d",
  )

  expect problems(text)
    == ["at their longest, the jobs would take thousands of years, or run past the year 9999"]
}

test "a file reads back as the jobs that it was written from" (seed: u32) {
  var rng = random.new(seed)
  file = any_file(edit rng, 7 * 60)
  show = Production.parse("{opens_friday}{job_lines(file.jobs)}\nhours: 10:00-17:00")
  expect show.model.estimates == file.estimates
  for job, waits in file.waits_for {
    expect show.job_names.written[job] == "Job {job}"
    expect show.model.plan.waits_for(job).map(earlier => Int(earlier)) == waits
  }
}

type Slip = no_unit | no_bar | no_comma | misspelled_wait | same_name | out_of_order | circle

test "a slip in any job's line is reported, with that line's number" (seed: u32) {
  var rng = random.new(seed)
  var jobs = any_file(edit rng, 8 * 60).jobs
  job = 1 + rng.below(jobs.size - 1)
  match each(Slip.all) {
    :no_unit => jobs[job][1 + rng.below(3)] += " 5"
    :no_bar => {
      at = rng.below(4)
      next = jobs[job].remove(at + 1)
      jobs[job][at] += " {if next.is_empty() { "Job 0" } else { next }}"
    }
    :no_comma => jobs[job][4] = "Job 0 Job 0"
    :misspelled_wait => jobs[job][4] += "x"
    :same_name => jobs[job][0] = "JOB {rng.below(job)}"
    :out_of_order => jobs[job][1 + rng.below(2)] = "3000m"
    :circle => jobs[job][4] = "Job {job}"
  }

  [problem] = problems(opens_friday + job_lines(jobs)) else panic("there's one problem")
  expect problem.starts_with("line {job + 3}: ")
    or problem.contains("circle: \"Job {job}\" (line {job + 3})")
}

// This walks the real days, and uses nothing from the calendar module but the days' names.
test "a trial is on time just if the wall clock says so, and the report has its date" (seed: u32) {
  var rng = random.new(seed)
  monday = Date { year: 2027, month: 2, day: 1 }
  dates = List.filled_by(400, day => Date.from_day_number(monday.day_number() + day))
  (first, start) = (rng.below(7), rng.below(12 * 60))
  end = start + 60 + rng.below(24 * 60 - start - 59)
  weekdays = Set.of(List.filled_by(1 + rng.below(9), _ => rng.below(7)))
  closed = List.filled_by(rng.below(6), _ => rng.below(20))

  // A job often ends as a day does.
  minutes = (1 + rng.below(8)) * (end - start) + [0, 1, rng.below(60)][rng.below(3)]
  var day = first, left = minutes
  loop {
    if weekdays.has(day % 7) and not closed.has(day) {
      if left <= end - start { break }
      left -= end - start
    }

    day += 1
  }

  (day_offset, clock_offset) = each((0, -1), (0, 0), (0, 1), (1, -60), (-1, 60))
  (opening_day, opening_clock) =
    (max(day + day_offset, 0), (start + left + clock_offset).clamp(0, 24 * 60))
  is_on_time = (day, start + left) <= (opening_day, opening_clock)
  show = Production.parse("""
    starts: {dates[first]}
    opens: {dates[opening_day]} {clock_text(opening_clock)}
    days: {weekdays.keys().map(weekday => Weekday.all[weekday].short_name).join(" ")}
    hours: {clock_text(start)}-{clock_text(end)}
    closed: {closed.map(off => "{dates[off]}").join(" ")}
    Build | {minutes}m | {minutes}m | {minutes}m
    """) catch refusal {
    expect refusal.problems == ["there's no working time between the start and opening"]
    expect not is_on_time
    return
  }

  text = report.write(show, simulation.simulate(show.model, 1, 70), 1, false)
  expect text.contains(
    if is_on_time { "70 trials on time, 0 late" } else { "0 trials on time, 70 late" }
  )
  month = time.month_names[dates[day].month - 1][..3]
  expect text.contains("50% chance by {Weekday.all[day % 7].short_name} {dates[day].day} {month}")
}
