import random
import unicode
import ./calendar { Weekday }
import ./draws { Estimate }
import ./helpers { clock_text }
import ./report
import ./sample_files {
  any_file, any_lines, job_lines, opens_friday, problems, report_for, with_today,
}
import ./simulation

test "a production with every setting" {
  show = Production.parse("""
    show: The Tempest
    Paint | 1h | 1d | 1d 30m | BUILD, Buy paint
    Build | 1d | 2d | 3d
    Buy paint | 0 | 5m | 10m |
    starts: 2027-02-01
    opens: 2027-02-08 11:00
    days: Mon Tue Sat
    hours: 10:00-16:00
    closed: 2027-02-02
    """)

  expect show.title == "The Tempest"
  expect show.job_names.written == ["Paint", "Build", "Buy paint"]
  expect show.model.estimates[0] == Estimate { shortest: 60, likeliest: 360, longest: 390 }
  expect show.model.plan.waits_for(0) == [1, 2]
  expect show.model.deadline == 2 * 360 + 60
  expect show.dates.map(date => date.day) == [1, 6, 8, 9, 13]
}

test "durations have to be readable and in order" {
  expect problems(opens_friday + "Sew | 1h | 2 | 3h")
    == [`line 3: can't use "2" as a duration. Write one such as 45m, 1.5d or 2h 30m`]
  expect problems(opens_friday + each("Sew | 2h | 1h | 3h", "Sew | 1h | 1d | 7h"))
    == ["line 3: the durations have to be in the order shortest, likeliest, longest"]
}

test "there has to be work to do, and time to do it in" {
  expect problems(opens_friday) == ["there are no jobs"]
  expect problems("starts: 2027-02-01\nopens: 2026-03-19 19:30\nSew | 1h | 2h | 3h")
    == ["there's no working time between the start and opening"]
}

test "today has to be a date, with working time between it and opening" {
  expect problems(
    opens_friday + "today: {each("", "Tuesday", "2027-02-02 12:00")}\nSew | 1h | 2h | 3h"
  ) == [`line 3: can't read this setting. Write it as in "today: 2027-02-09"`]
  expect problems(opens_friday + "today: 2027-02-06\nSew | 1h | 2h | 3h")
    == [`there's no working time between the start and opening, counting from "today"`]
  expect Production.parse(opens_friday + "today: 2027-02-05\nSew | 1h | 2h | 3h").model.deadline
    == 180
}

test "the longest schedule includes waiting for dates" {
  all_hours = "days: Mon Tue Wed Thu Fri Sat Sun\nhours: 00:00-24:00\n"
  last_days = "starts: 9999-12-01\nopens: 9999-12-02 12:00\nA | 1m | 1m | 1h | | not before"
  expect problems("{last_days} 9999-12-31 16:00") == []

  text = each(
    "{last_days} 9999-12-31 16:01",
    "{opens_friday}A | 1m | 1m | 4294967295m | | not before 2027-02-01 09:01",
    "starts: 1800-01-01\nopens: 1800-01-02 12:00\n{all_hours}A | 1m | 1m | 1m | | not before 9999-01-01",
  )

  expect problems(text)
    == ["at their longest, the jobs would take thousands of years, or run past the year 9999"]
}

test "the longest schedule is of the time that's left" {
  sew = "Sew | 0 | 0 | 4294967295m"
  expect problems("{with_today}{sew} | | {each("done", "left 0, 0, 1h")}\nFit | 0 | 0 | 1m | Sew")
    == []
  expect problems("{with_today}Sew | 0 | 0 | 0 | | left 0, 0, 4294967295m")
    == ["at their longest, the jobs would take thousands of years, or run past the year 9999"]
}

test "a schedule that could overflow a lane or the calendar is refused" {
  text = each(
    opens_friday + "A | 0 | 0 | 4294967295m\nB | 0 | 0 | 1m | A",
    "starts: 9999-12-01\nopens: 9999-12-02 12:00\nA | 0 | 0 | 30d",
  )

  expect problems(text)
    == ["at their longest, the jobs would take thousands of years, or run past the year 9999"]
}

test "a file reads back as the jobs that it was written from" (seed: u32) {
  var rng = random.new(seed)
  file = any_file(edit rng, 7 * 60)
  show = Production.parse("{opens_friday}{job_lines(file.jobs)}\nhours: 10:00-17:00")
  expect show.model.estimates == file.estimates
  for job, waits in file.waits_for {
    expect show.job_names.written[job] == "Job {job}"
    expect show.model.plan.waits_for(job).map(earlier => Int(earlier)) == waits
  }
}

type Slip = no_unit | no_bar | no_comma | misspelled_wait | same_name | out_of_order | circle

test "a slip in any job's line is reported, with that line's number" (seed: u32) {
  var rng = random.new(seed)
  var jobs = any_file(edit rng, 8 * 60).jobs
  job = 1 + rng.below(jobs.size - 1)
  match each(Slip.all) {
    :no_unit => jobs[job][1 + rng.below(3)] += " 5"
    :no_bar => {
      at = rng.below(4)
      next = jobs[job].remove(at + 1)
      jobs[job][at] += " {if next.is_empty() { "Job 0" } else { next }}"
    }
    :no_comma => jobs[job][4] = "Job 0 Job 0"
    :misspelled_wait => jobs[job][4] += "x"
    :same_name => jobs[job][0] = "JOB {rng.below(job)}"
    :out_of_order => jobs[job][1 + rng.below(2)] = "3000m"
    :circle => jobs[job][4] = "Job {job}"
  }

  [problem] = problems(opens_friday + job_lines(jobs)) else panic("there's one problem")
  expect problem.starts_with("line {job + 3}: ")
    or problem.contains("circle: \"Job {job}\" (line {job + 3})")
}

// This walks the real days, and uses nothing from the calendar module but the days' names.
test "a trial is on time just if the wall clock says so, and the report has its date" (seed: u32) {
  var rng = random.new(seed)
  monday = Date { year: 2027, month: 2, day: 1 }
  dates = List.filled_by(400, day => Date.from_day_number(monday.day_number() + day))
  (first, start) = (rng.below(7), rng.below(12 * 60))
  end = start + 60 + rng.below(24 * 60 - start - 59)
  weekdays = Set.of(List.filled_by(1 + rng.below(9), _ => rng.below(7)))
  closed = List.filled_by(rng.below(6), _ => rng.below(20))

  // A job often ends as a day does.
  minutes = (1 + rng.below(8)) * (end - start) + [0, 1, rng.below(60)][rng.below(3)]
  var day = first, left = minutes
  loop {
    if weekdays.has(day % 7) and not closed.has(day) {
      if left <= end - start { break }
      left -= end - start
    }

    day += 1
  }

  (day_offset, clock_offset) = each((0, -1), (0, 0), (0, 1), (1, -60), (-1, 60))
  (opening_day, opening_clock) =
    (max(day + day_offset, 0), (start + left + clock_offset).clamp(0, 24 * 60))
  is_on_time = (day, start + left) <= (opening_day, opening_clock)
  show = Production.parse("""
    starts: {dates[first]}
    opens: {dates[opening_day]} {clock_text(opening_clock)}
    days: {weekdays.keys().map(weekday => Weekday.all[weekday].short_name).join(" ")}
    hours: {clock_text(start)}-{clock_text(end)}
    closed: {closed.map(off => "{dates[off]}").join(" ")}
    Build | {minutes}m | {minutes}m | {minutes}m
    """) catch refusal {
    expect refusal.problems == ["there's no working time between the start and opening"]
    expect not is_on_time
    return
  }

  text = report.write(show, simulation.simulate(show.model, 1, 70), 1, false)
  expect text.contains(
    if is_on_time { "70 trials on time, 0 late" } else { "0 trials on time, 70 late" }
  )
  month = time.month_names[dates[day].month - 1][..3]
  expect text.contains("50% chance by {Weekday.all[day % 7].short_name} {dates[day].day} {month}")
}

// These are the mandatory breaks of Unicode's line breaking algorithm (UAX #14).
const line_endings: List<Text> = [
  "\n",
  "\r\n",
  "\r",
  "\u{b}",
  "\u{c}",
  "\u{85}",
  "\u{2028}",
  "\u{2029}",
]

test "however a line ends, the next is read as it's shown, or the file is refused" (seed: u32) {
  var rng = random.new(seed)
  lines = any_lines(edit rng)
  expected = report_for(lines.join("\n")) else panic("the file has no mistake")
  at = 1 + rng.below(lines.size - 1)
  (above, below) = (lines[..at].join("\n"), lines[at..].join("\n"))
  for ending in line_endings {
    text = above + ending + below
    if ending.has('\n') {
      expect report_for(text) == expected
    } else {
      [problem] = problems(text) else panic("line {at} hid the next")
      expect problem.starts_with("line {at}: ") and problem.ends_with("splits this line in two")
    }
  }
}

// A character from each of Unicode's ranges of those that can't be seen.
fn any_blanks(edit rng: random.Rng) -> List<Text> {
  var blanks = List<Text>()
  for property in ["White_Space", "Default_Ignorable_Code_Point", "Control"] {
    ranges = unicode.property_ranges(property) else panic("Unicode has that property")
    for range in ranges.chunks(2) {
      blank = Char.of(u32(range[0] + rng.below(range[1] - range[0] + 1))) else panic("it's a Char")
      blanks.push("{blank}")
    }
  }

  blanks
}

test "commenting out a job is the same as deleting it, whatever blanks come first" (seed: u32) {
  var rng = random.new(seed)
  var lines = any_lines(edit rng)
  expected = report_for(lines.join("\n")) else panic("the file has no mistake")
  for blank in any_blanks(edit rng) {
    lines.insert(rng.below(lines.size), "{blank} // Cut {lines.size} | 9d | 9d | 9d")
  }

  expect report_for(lines.join("\n")) == expected
}

test "any line that begins with # and no digit is refused, whatever blanks come first" (seed: u32) {
  var rng = random.new(seed)
  lines = any_lines(edit rng)
  contents = lines + ["", "LIGHTING", "#2 electric | 1h | 2h | 3h", "Set\rProps"]

  // The neighbors of 0 to 9, digits that aren't directly after the #, and other kinds of digit.
  mark = each("#", "# ", "##", "#/", "#:", "# 2", "#\u{200b}2", "#\u{ff12}", "#\u{662}")
  for blank in any_blanks(edit rng) + [""] {
    var marked = copy lines
    at = rng.below(lines.size + 1)
    marked.insert(at, "{blank}{mark}{contents[rng.below(contents.size)]}")
    line = at + 1 + blank.count("\n")
    expect problems(marked.join("\n")) == ["line {line}: comments begin with //, not #"]
  }
}

test "a job's name may begin with # and a digit, or have a # further on" {
  name = each("#{each(0..=9)} electric", "#2nd coat", "#2", "Hang the # 1 boom")
  show =
    Production.parse("{opens_friday}// # Lights\n{name} | 1d | 1d | 2d\nFocus | 0 | 0 | 0 | {name}")
  expect show.job_names.written == [name, "Focus"]
  expect show.model.plan.waits_for(1) == [0]
}

// Only a title or a comment can be any text, so only those may swallow what follows.
test "a calendar setting or a job that runs into the next line is refused" (seed: u32) {
  var rng = random.new(seed)
  var lines = any_lines(edit rng).filter(line => not line.starts_with("//"))
  lines.push("Print posters | 1h | 2h | 3h")  // Nothing waits for this, so it wouldn't be missed.
  gap = each("", " ")
  for first, line in lines {
    if line.starts_with("show:") { continue }
    for second in [rng.below(lines.size), lines.size - 1] {
      if second == first { continue }
      var joined = copy lines
      joined[first] += gap + lines[second]
      joined.remove(second)
      expect report_for(joined.join("\n")) is none
    }
  }
}

// A line break is seen in an editor, and has its own refusal.
fn blanks_in_a_line(edit rng: random.Rng) -> List<Text> {
  any_blanks(edit rng).filter(blank => not line_endings.has(blank))
}

test "no unseen character turns a calendar setting into a job, wherever it is" (seed: u32) {
  var rng = random.new(seed)
  blanks = blanks_in_a_line(edit rng)
  key = each(outline.Key.all.filter(known => known != :show))
  word = if rng.below(2) == 0 { "{key.name}" } else { key.name.upper_ascii() }

  var spellings: List<Text> = ["{blanks.join("")}{word}{blanks.reversed().join("")}"]
  for blank in blanks {
    spellings.append(["{blank}{word}", "{word}{blank}"])

    // A plain space makes two words of it, as anyone can see.
    at = 1 + rng.below(word.size - 1)
    if blank != " " { spellings.push("{word[..at]}{blank}{word[at..]}") }
  }

  for spelling in spellings {
    expect problems("{opens_friday}{spelling}: {key.example} Print posters | 1d | 1d | 2d")
      == ["line 3: this has both the setting \"{key.name}\" and a job. Give each its own line"]
  }
}

test "a name that only resembles a calendar setting is a job's, whatever blanks it has" (
  seed: u32,
) {
  var rng = random.new(seed)
  word = each("Show", "Closed set", "Act 1: closed", "Day s", "Clösed")
  for blank in blanks_in_a_line(edit rng) {
    name = "{blank}{word}{blank}: run-through"
    expect Production.parse("{opens_friday}{name} | 1d | 1d | 2d").job_names.written
      == [name.trim()]
  }
}

test "any number of unseen characters is no name, until one that's seen is added" (seed: u32) {
  var rng = random.new(seed)
  var blanks = blanks_in_a_line(edit rng)
  rng.shuffle(edit blanks)
  for blank in blanks + [blanks.join(""), blanks[..2].join(" ")] {
    expect problems("{opens_friday}{blank}| 6d | 9d | 16d") == ["line 3: the job has no name"]

    seen = ["A", "7", "-", "é", "幕"][rng.below(5)]
    expect problems("{opens_friday}{blank}{seen}{blank}| 6d | 9d | 16d") == []
  }
}
